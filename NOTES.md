# Notes

## Open questions about the spec
- **Should we turn away an item that fits, to keep batches large under overload?** We don't (rule 8). So once the plan is full, each item that just fits starts a batch with no time to grow. If items all allow the same wait, one burst can halve throughput for as long as the traffic lasts. The alternative is to refuse new batches for a while after a `:no_room`, which gives up rule 8. README tells callers how to do that themselves.
- **What is a batch padded to?** We pad to its longest item, and not to the table's next length. Otherwise a lone item could break the padding limit and never run.
- **Is finishing exactly at a deadline in time?** We say yes. With a margin, a batch that starts when it's asked to finishes strictly earlier, unless its items left no time to wait.
- **What if an item could finish alone, but the workers are taken?** The spec doesn't say. We hand it back at once, so that the caller can go elsewhere. Items that were accepted earlier keep their places, even if the new one is more urgent.
- **Should a full batch wait too?** The spec says "as late as is safe", so it does. That leaves a worker free for an urgent item now, but idle time can't be won back if a burst comes later. It also means that there's no way to flush the plan at shutdown, and an item with a far deadline waits until then.
- **Should a late call use up other batches' margins to save one?** We keep the margins, so that rule 6 holds for the rest. A call that's 1 ms beyond a 20 ms margin can give an accepted item `:no_room`, though starting it would have left 19 ms before the next batch.
- **Should waiting batches be rearranged to fit a new item?** They aren't. Two short batches on two workers can leave `:no_room` for a long one, though they could have shared a worker. The best arrangement is too costly to find in general.

## Rules that must always hold
1. By my table, every batch that I'm told to run finishes by its earliest deadline.
2. An item that can't finish in time even alone comes straight back.
3. Padding is never more of a batch than the share that I chose.
4. No worker is given a batch while it's still running another.
5. Each item comes out exactly once, in a batch or as a rejection.
6. If I call when I'm asked to, an item that was accepted is never turned away later.
7. No batch starts while it could safely wait, on its worker or on one that starts nothing then.
8. An item is accepted if, at its turn, it can run alone or join a batch without making an accepted item late. The one exception is an arrival while the batcher is crowded, if no worker is idle, it can join no batch, and there's no room for a full batch of its length. It's only crowded before the deadline of an item that has had `:no_room`.
9. A worker only counts as busy while it's running a batch.
10. The plan shows each batch's true last moment, and I'm not asked to call before a margin ahead of one.
11. No call of `decide` panics, since that would lose every waiting item.

## Other rules
- Items that arrive in one call are admitted by deadline, then by length, then in the order given.
- After a late call, items that were already accepted are placed again before that call's arrivals.
- Among batches that an item pads equally, it joins the one to which it adds the least time, and then the first in `plan()`.
- A new or grown batch goes to the worker on which it, and any batches that it pushes forward, can start latest. A tie goes to the lowest number.
- A due batch that can wait elsewhere chooses its worker in the same way, among those that needn't start anything now. If several can move, the one on the lowest-numbered worker goes first.
- A worker runs its batches in order of deadline. A new, grown or moved batch goes after those that share its deadline.
- A batch's items are in the order that they joined it, and dispatches are in order of worker.
- A table's times needn't rise with size or length, since measurements are noisy. They're used as given.
- A batch grows one item at a time, so a row that stops early rules out that length for the larger rows too. If it's the first row, such items are `:too_long`.
- A `now` that's earlier than the last one is accepted, and breaks none of the rules above.
