# Notes

## Open questions about the spec
There are none.

## Rules that must always hold
1. By my table, every batch that I'm told to run finishes by its earliest deadline.
2. An item that can't finish in time even alone comes straight back.
3. Padding is never more of a batch than the share that I chose.
4. No worker is given a batch while it's down or counts as busy, or, with the allowance set, before I've reported its last batch ended. It only counts as busy for its batch's time by the table, until a time that I've reported, or for the overrun allowance. Reporting the end of its latest dispatch frees it from all three, and a stale or repeated report never does.
5. Each item comes out exactly once: in a batch, as a rejection or as cancelled.
6. If I call when I'm asked to, an accepted item is only turned away because the worker that it was waiting for has gone down, or is busy for longer than planned. It's never turned away for that reason if, at its batch's turn, some worker has room for the whole batch.
7. No batch starts while it could safely wait, on its worker or on one that's up and starts nothing then.
8. An item is accepted if, at its turn, it can run alone or join a batch without making an accepted item late. A worker that's down has no room, and isn't idle. The one exception is an arrival while the batcher is crowded, if no worker is idle, it can join no batch, and there's no room for a full batch of its length. It's only crowded before the deadline of an item that has had `:no_room` while some worker was up, so never by one that's turned away while all are down.
9. The plan shows each batch's true last moment, and I'm not asked to call before a margin ahead of one.
10. Only items that I pick are ever cancelled, and a waiting one that I pick is handed back, unless what's left would break one of these rules.
11. Cancelling dispatches and rejects nothing, doesn't change how long a worker counts as busy, and doesn't end crowding. It never makes a batch overdue if it could still have started in time.
12. No call panics, since that would lose every waiting item.

## Other rules
- Finishing exactly at a deadline is in time.
- Accepted items keep their places, even against a more urgent one.
- Full batches wait too, and there's no way to flush the plan at shutdown.
- Crowding starts with the turn after a `:no_room`, even in the same call, and even if that item had been accepted before.
- The items of batches that don't move whole are placed again in one group, whether the cause was a report, an overrun or a late call. Ties keep the order of the plan.
- Whether a batch is overdue is judged with its margin. One whose last moment has passed is overdue, even if it could finish by itself. A cancel judges that once, by the plan as it finds it.
- A batch that moves whole may go back to its own worker, if the others that came off have left room. It may take room that the items of a late call would have had. One that fits nowhere at its turn gets no second try.
- An end counts however late it comes, so long as its worker has had no other batch since.
- Among batches to which an item adds the same padding and time, it joins the first in `plan()`.
- A new, grown or moved batch goes to the worker on which it, and any batches that it pushes forward, can start latest. A due batch that can wait elsewhere chooses in the same way, among the workers that needn't start anything now. If several can move, the one on the lowest-numbered worker goes first.
- A worker runs its batches in order of deadline. A new, grown or moved batch goes after those that share its deadline. Batches that shrink in one call, and end up sharing a deadline, keep their order.
- A batch's items are in the order that they joined it, and dispatches are in order of worker.
- A batch grows one item at a time, so a row that stops early rules out that length for the larger rows too. A full batch stops there too. If it's the first row, such items are `:too_long`.
- A `now` that's earlier than the last one is accepted, and breaks none of the rules above. It can find the batcher crowded again, since only `now` is compared with the deadlines. A worker that an end has freed stays free.
- If a batch's picked items can't all leave together, each that can leave by itself does, in the batch's order. If a worker hasn't time for all its batches to shrink, those that would be due latest are tried first, and ties go in the order of the plan. The batches are gone through again until no more can leave, so time that one frees counts for the others. That's greedy, and another choice might cancel more.
- A cancellation may bring forward the start of a batch that can still start in time. It has to leave a whole margin after `now`, and after the worker is free, or else as much as that worker's first such batch had. The decision that follows may be that late.
