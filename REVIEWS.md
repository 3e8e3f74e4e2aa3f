# Reviews
Both bugs below have since been fixed, and so have cases 1, 3, 4 and 5. The owner has decided that cases 2 and 6 to 12 stay as they are.

## 2027-01-07, of 797f4d6 (after cancelling was added)
One bug, in speed. No wrong answer was found.

**Tried,** by callers that aren't committed:
- README's three examples, which print what it says.
- 40,000 items on 8 workers, where one client in five gives up, with calls up to a margin late. Loads were light and heavy, and tables smooth and noisy. No item was lost, repeated, late, or rejected after it was accepted. Under the heavy load, cancelling cut refusals from 3,863 to 2,079.
- Cancelling 1 to 80% of up to 100,000 waiting items, in batches of 2 to 4,096, with drawn or tied deadlines. The slowest call took 4 s.
- Late cancels, picks made one at a time, items with no deadline, down and hung workers, and 2,048 workers that come due together.
- A panic planted in a copy of `cancel`. The proof in test/importer.sh catches it, as README says it should.

### Bug: one `cancel` can take minutes on a full plan with a noisy table
**Input.** There's one worker, a margin of 0, and at most 20% padding. The table has one length, 32: size 1 takes 10.1 ms, and size 2 takes 10 ms. For each i from 1 to n, one `decide` at time 0 brings two items of length 10:
- value 2i, due at 10i + 1 ms
- value 2i + 1, due n / 10 ms after that

All are accepted, as n batches of two. The first client then hangs up: `cancel(0, value => value % 2 == 0)`.

**Right answer.** All n items come back within seconds. README allows such a table, and says that 20,000 batches that get slower, on one worker, "take 2 to 8 s".

**What it did.** It handed back the right items, but took this long in a `stet build` program:

| n | Size 1 takes 10.1 ms | Size 1 takes 9.9 ms |
|-|-|-|
| 2,000 | 3.7 s | 0.5 ms |
| 5,000 | 28 s | 1.9 ms |
| 20,000 | 370 s | 8 ms |

Less noise is worse. With 10.01 ms, and the second items due n / 100 ms later, 2,000 batches took 23 s, and 5,000 were stopped after 200 s. Nothing can be dispatched during the call. The last deadline of the 20,000 batches is at 202 s, so on a real clock every item that wasn't cancelled would be too late.

### For the owner to decide
Each of these follows README or NOTES, but could hurt a user. Times are in ms, and the margin is 0. Unless it's given, there's one worker, and the table is the ticket's.

1. **A late cancel can cost an item that nobody picked.** Size 1 takes 20, and size 2 takes 12. A and B (due 30) and C and D (due 42) wait as two batches. At 23, which is 5 late, one call picks A, B and C. All three come back, and D then gets `:too_late`. With no cancel, D is served. It's also served if C is picked in a second call at 23, since C then stays. Should a batch that can still start in time keep its place?
2. **A batch can run just for clients who have gone.** A and B (length 100, due 200) and C (length 50, due 201) form one batch. Three calls pick A, then B, then C. Only C comes back, and A and B are dispatched at 150. Picking every gone client in each call avoids that. Even so, under the heavy load above, 93 items still ran for gone clients, against 123 with single picks and 2,734 with no cancelling. This bears on the open question in NOTES.md.
3. **A batch that would fit whole on an idle worker can be broken up and lost.** There are two workers. A and B (length 100, due 200) arrive at 0, and C (length 50, due 199) joins them at 1, with a last moment of 129. At 125, their worker is reported down. The other is idle, and could run all three. But C takes its turn first, and A and B get `:no_room`.
4. **An item can go back to a hung worker, past an idle one.** There are two workers, and the allowance is 5. Worker 0 never ends its batch of time 0. A and B (length 100, due 300) arrive at 100, and C (length 50, due 299) at 101. At 229 they take turns again, and idle worker 1 could run all three. C is planned on worker 0 again, and gets `:no_room` at 259.
5. **A moment's outage can leave the batcher crowded for a day.** An item due in 24 hours is waiting. The worker is reported down at 1, so the item gets `:no_room`, and up at 2. An hour later, an item that fits still gets `:crowded`.
6. **A busy report can't be taken back unless a batch is still to end.** A new worker is reported busy for an hour. Reporting it up, or busy until an earlier time, doesn't free it, and arrivals that are due within that hour get `:no_room`.

## 2027-01-07, of 5ed4fe2 (a second look at the same code)
One more bug, also in speed. No wrong answer was found. The bug above is still open.

**Tried,** by callers that aren't committed:
- A program that adds the package, with items that can't be copied, or are recursive, Maps or optionals, and with a batcher inside a shared type. It builds, runs and passes `stet release`.
- About 70 loads of 50,000 to 200,000 items, changing one thing at a time: the padding limit, the workers (6 to 1,024), the margin, the table's largest row, the wait, shared deadlines, and how long batches really take. No item was lost, repeated or late.
- Cancelling from batches of up to 29,000 items, by a table whose times rise. The slowest call took 1.4 s.
- Many workers that come due together just after others have gained room, which found the bug.
- The demo, the benchmark, and the gaps in README and NOTES that the first review doesn't list. Cancelling everything does empty the plan at shutdown.

### Bug: one `decide` can take minutes on many workers, after some have gained room
**Input.** There are 3k workers, a margin of 0, and at most 20% padding. The table has one length, 32, and one row: size 1 takes 100 ms. Items have length 10.
1. At 0, one call reports the last k workers down. It brings k items due at 1,000 ms, and 3k due at 1,100 ms. All are accepted.
2. At 1 ms, one call reports those k workers up. The next decision is at 900 ms.
3. At 900 ms, call `decide` with no arrivals. This is the slow call.

**Right answer.** It dispatches k batches, in about the time that it takes if those workers stay down, or were never down. README says that a call takes time in proportion to the number of workers, and that each dispatch adds time in proportion to the number of waiting batches. So twice the workers should take at most 4 times as long.

**What it did.** It dispatched k batches, but twice the workers took about 8 times as long, in a `stet build` program:

| Workers | They come up | They stay down | They were never down |
|-|-|-|-|
| 300 | 26 ms | 0.5 ms | 0.5 ms |
| 600 | 180 ms | 1.9 ms | 1.2 ms |
| 1,200 | 1.6 s | 4.4 ms | 4.4 ms |
| 2,400 | 11 s | 23 ms | 20 ms |
| 4,800 | 93 s | 74 ms | 77 ms |

From 600 workers on, the call outlasts the 100 ms that its batches have. On a real clock they would all miss their deadlines, and the next call, made as soon as that one returns, gives `:too_late` to all 3k of the other items. A margin of 20 ms, with the later items due 20 ms later, is as slow.

It needs no reports. Send 5k of the later items, and at 1 ms cancel the first batch on each of the last k workers: the call at 900 ms takes 16 s on 2,400 workers. I built these inputs on purpose. Under random traffic on 1,024 workers, with deadlines rounded up to 100 ms, the slowest call took 44 ms.

### For the owner to decide
Each of these follows README or NOTES, but could hurt a user. They're numbered on from the first review's. The benchmark's settings are its table, 8 workers, a margin of 0.2 ms, at most 20% padding, and lengths from 1 to 512.

7. **One extra item can cost 35% of all later items.** README's load that doesn't recover from a burst of 20 doesn't recover from a burst of 2 either. It loses nothing until arrival 279 comes twice, and then loses 35,295 of the last 100,000 of 200,000. With the benchmark's settings, an item every 0.35 ms that's due in 100 ms loses none of the last 20,000 of 40,000, but 365 of them after an early burst of 2,000.
8. **Worker 0 gets most of the work, so losing it costs far more than its share.** Ties go to the lowest number. With the benchmark's settings, 100 items a second, each due in 0.1 to 1 s, and no allowance, a worker 0 that hangs unreported is given 14,263 of 20,000 items. Worker 7 is given none. With an allowance of 5 ms, only 5 are lost.
9. **Reporting one worker down can take as long as admitting the whole queue.** Take the benchmark's settings with batches of at most 4, and 80,000 items due in 1 to 60 minutes. Worker 0 holds 67,078 of them, and the call that reports it down takes 15 s. With 160,000 it takes 50 s. Nothing can be dispatched meanwhile, and the caller can't pass that work in parts. README's 0.3 s for 100,000 items doesn't hold for batches this small.
10. **An urgent item joins a patient one even if that makes it much slower.** There's one worker, the ticket's table, a margin of 0 and at most 20% padding. A (length 11, due in an hour) arrives at 0. At 1 ms, B (length 10, due 51) joins it, and they start at once and take 50 ms, where B alone takes 10. At 2 ms, C (length 10, due 55) gets `:no_room`. Without A, B and C are both accepted. Should an item join a batch when that takes the worker from more urgent work?
11. **A row that no batch can reach gets more items refused.** With the benchmark's settings, and 50,000 items at 3,300 a second, each due in 0.1 to 1 s, 51 are refused. Extend the table by its own formula to size 1,024, and 722 are, 718 of them as `:crowded`. Under heavy overload the larger table serves more.
12. **A call that's 1 ms past its margin can reject an item that still has time.** There's one worker, the margin is 20 ms, and batches hold one item and take 10 ms. A and B are due at 100, and the next decision is at 40. A call at 61 gives A `:no_room`, though both could be done by 81.
