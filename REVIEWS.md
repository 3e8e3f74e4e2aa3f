# Reviews

## 2027-01-07, of 797f4d6 (after cancelling was added)
One bug, in speed. No wrong answer was found.

**Tried,** by callers that aren't committed:
- README's three examples, which print what it says.
- 40,000 items on 8 workers, where one client in five gives up, with calls up to a margin late. Loads were light and heavy, and tables smooth and noisy. No item was lost, repeated, late, or rejected after it was accepted. Under the heavy load, cancelling cut refusals from 3,863 to 2,079.
- Cancelling 1 to 80% of up to 100,000 waiting items, in batches of 2 to 4,096, with drawn or tied deadlines. The slowest call took 4 s.
- Late cancels, picks made one at a time, items with no deadline, down and hung workers, and 2,048 workers that come due together.
- A panic planted in a copy of `cancel`. The proof in test/importer.sh catches it, as README says it should.

### Bug: one `cancel` can take minutes on a full plan with a noisy table
**Input.** There's one worker, a margin of 0, and at most 20% padding. The table has one length, 32: size 1 takes 10.1 ms, and size 2 takes 10 ms. For each i from 1 to n, one `decide` at time 0 brings two items of length 10:
- value 2i, due at 10i + 1 ms
- value 2i + 1, due n / 10 ms after that

All are accepted, as n batches of two. The first client then hangs up: `cancel(0, value => value % 2 == 0)`.

**Right answer.** All n items come back within seconds. README allows such a table, and says that 20,000 batches that get slower, on one worker, "take 2 to 8 s".

**What it did.** It handed back the right items, but took this long in a `stet build` program:

| n | Size 1 takes 10.1 ms | Size 1 takes 9.9 ms |
|-|-|-|
| 2,000 | 3.7 s | 0.5 ms |
| 5,000 | 28 s | 1.9 ms |
| 20,000 | 370 s | 8 ms |

Less noise is worse. With 10.01 ms, and the second items due n / 100 ms later, 2,000 batches took 23 s, and 5,000 were stopped after 200 s. Nothing can be dispatched during the call. The last deadline of the 20,000 batches is at 202 s, so on a real clock every item that wasn't cancelled would be too late.

### For the owner to decide
Each of these follows README or NOTES, but could hurt a user. Times are in ms, and the margin is 0. Unless it's given, there's one worker, and the table is the ticket's.

1. **A late cancel can cost an item that nobody picked.** Size 1 takes 20, and size 2 takes 12. A and B (due 30) and C and D (due 42) wait as two batches. At 23, which is 5 late, one call picks A, B and C. All three come back, and D then gets `:too_late`. With no cancel, D is served. It's also served if C is picked in a second call at 23, since C then stays. Should a batch that can still start in time keep its place?
2. **A batch can run just for clients who have gone.** A and B (length 100, due 200) and C (length 50, due 201) form one batch. Three calls pick A, then B, then C. Only C comes back, and A and B are dispatched at 150. Picking every gone client in each call avoids that. Even so, under the heavy load above, 93 items still ran for gone clients, against 123 with single picks and 2,734 with no cancelling. This bears on the open question in NOTES.md.
3. **A batch that would fit whole on an idle worker can be broken up and lost.** There are two workers. A and B (length 100, due 200) arrive at 0, and C (length 50, due 199) joins them at 1, with a last moment of 129. At 125, their worker is reported down. The other is idle, and could run all three. But C takes its turn first, and A and B get `:no_room`.
4. **An item can go back to a hung worker, past an idle one.** There are two workers, and the allowance is 5. Worker 0 never ends its batch of time 0. A and B (length 100, due 300) arrive at 100, and C (length 50, due 299) at 101. At 229 they take turns again, and idle worker 1 could run all three. C is planned on worker 0 again, and gets `:no_room` at 259.
5. **A moment's outage can leave the batcher crowded for a day.** An item due in 24 hours is waiting. The worker is reported down at 1, so the item gets `:no_room`, and up at 2. An hour later, an item that fits still gets `:crowded`.
6. **A busy report can't be taken back unless a batch is still to end.** A new worker is reported busy for an hour. Reporting it up, or busy until an earlier time, doesn't free it, and arrivals that are due within that hour get `:no_room`.
