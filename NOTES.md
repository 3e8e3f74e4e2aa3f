# Notes

## Open questions about the spec
- **Should a crowded batcher set time aside for a batch to fill?** The owner's rule says not to, so we don't. But then the batch ahead can wait until its last moment and use that time up, and a few steady loads with short waits still never recover. Two workers, whose batches of 1, 2 and 4 take 10, 11 and 13 ms, serve an item every 1.8 ms that's due 27 ms later. After a burst of 20 they lose 35% of the items for good (tests/bursts.tests).

## Rules that must always hold
1. By my table, every batch that I'm told to run finishes by its earliest deadline.
2. An item that can't finish in time even alone comes straight back.
3. Padding is never more of a batch than the share that I chose.
4. No worker is given a batch while it's still running another.
5. Each item comes out exactly once, in a batch or as a rejection.
6. If I call when I'm asked to, an item that was accepted is never turned away later.
7. No batch starts while it could safely wait, on its worker or on one that starts nothing then.
8. An item is accepted if, at its turn, it can run alone or join a batch without making an accepted item late. The one exception is an arrival while the batcher is crowded, if no worker is idle, it can join no batch, and there's no room for a full batch of its length. It's only crowded before the deadline of an item that has had `:no_room`.
9. A worker only counts as busy while it's running a batch.
10. The plan shows each batch's true last moment, and I'm not asked to call before a margin ahead of one.
11. No call of `decide` panics, since that would lose every waiting item.

## Other rules
- A batch is padded to its longest item, and not to the table's next length.
- Finishing exactly at a deadline is in time.
- An item with no room comes back at once. Accepted items keep their places, even if it's more urgent, and waiting batches aren't rearranged to fit it.
- Full batches wait too, and there's no way to flush the plan at shutdown.
- A late call keeps the other batches' margins, even if using them would save an accepted item.
- Crowding starts with the turn after a `:no_room`, even in the same call, and even if that item had been accepted before a late call. No other rejection starts or prolongs it.
- Items that arrive in one call are admitted by deadline, then by length, then in the order given.
- After a late call, items that were already accepted are placed again before that call's arrivals.
- Among batches that an item pads equally, it joins the one to which it adds the least time, and then the first in `plan()`.
- A new or grown batch goes to the worker on which it, and any batches that it pushes forward, can start latest. A tie goes to the lowest number.
- A due batch that can wait elsewhere chooses its worker in the same way, among those that needn't start anything now. If several can move, the one on the lowest-numbered worker goes first.
- A worker runs its batches in order of deadline. A new, grown or moved batch goes after those that share its deadline.
- A batch's items are in the order that they joined it, and dispatches are in order of worker.
- A table's times needn't rise with size or length, since measurements are noisy. They're used as given.
- A batch grows one item at a time, so a row that stops early rules out that length for the larger rows too. A full batch stops there too. If it's the first row, such items are `:too_long`.
- A `now` that's earlier than the last one is accepted, and breaks none of the rules above. It can find the batcher crowded again, since only `now` is compared with the deadlines.
