# Notes

## Open questions about the spec
- **What is a batch padded to?** We pad to its longest item, and not to the table's next length. Otherwise a lone item could break the padding limit and never run.
- **Is finishing exactly at a deadline in time?** We say yes. With a margin, a batch that starts when it's asked to finishes strictly earlier, unless its items left no time to wait.
- **What if an item could finish alone, but the workers are taken?** The spec doesn't say. We hand it back at once, so that the caller can go elsewhere. Items that were accepted earlier keep their places, even if the new one is more urgent.
- **Should a full batch wait too?** The spec says "as late as is safe", so it does. That leaves a worker free for an urgent item now, but idle time can't be won back if a burst comes later.

## Rules that must always hold
1. By my table, every batch that I'm told to run finishes by its earliest deadline.
2. An item that can't finish in time even alone comes straight back.
3. Padding is never more of a batch than the share that I chose.
4. No worker is given a batch while it's still running another.
5. Each item comes out exactly once, in a batch or as a rejection.
6. If I call when I'm asked to, an item that was accepted is never turned away later.
7. No batch starts while it could safely wait, on its worker or on one that starts nothing then.
8. An item is accepted if, at its turn, it can run alone or join a batch without making an accepted item late.
9. A worker only counts as busy while it's running a batch.
10. The plan shows each batch's true last moment, and I'm not asked to call before a margin ahead of one.
11. No call of `decide` panics, since that would lose every waiting item.

## Other rules
- Items that arrive in one call are admitted by deadline, then by length, then in the order given.
- After a late call, items that were already accepted are placed again before that call's arrivals.
- Among batches that an item pads equally, it joins the one to which it adds the least time, and then the first in `plan()`.
- A new or grown batch goes to the worker on which it, and any batches that it pushes forward, can start latest. A tie goes to the lowest number.
- A due batch that can wait elsewhere chooses its worker in the same way, among those that needn't start anything now. If several can move, the one on the lowest-numbered worker goes first.
- A worker runs its batches in order of deadline. A new, grown or moved batch goes after those that share its deadline.
- A batch's items are in the order that they joined it, and dispatches are in order of worker.
- A table's times needn't rise with size or length, since measurements are noisy. They're used as given.
- A `now` that's earlier than the last one is accepted, and breaks none of the rules above.
