# batcher
This Stet package groups items into batches that meet their deadlines. Work is cheaper in bulk, but a bigger batch takes longer, and can make its most urgent item late. So you give the package a table of processing times, a number of workers, and items that each have a length and a deadline. It groups similar lengths, and holds each batch until the last safe moment. It tells you what to start, what to turn away and when to ask again. It reads no clock and runs nothing itself.

## Getting started
Add it to your program with `stet add PATH/TO/THIS/FOLDER local/batcher`. Then call `decide` whenever items arrive, and at the time that it last asked for:

```stet
import local/batcher { Batcher, Item, Row, Settings, TimeTable }

fn main() {
  // The columns are padded lengths, and the rows are batch sizes.
  times = TimeTable.new([32, 512], [
    Row { size: 1, times: [40ms, 200ms] },
    Row { size: 4, times: [60ms, 320ms] },
  ])

  settings = Settings { times, workers: 2, max_padding_percent: 20, margin: 20ms }
  var batches = Batcher<Text>.new(settings)

  now = Clock.monotonic()
  var decision = batches.decide(now, [
    Item { value: "hello", length: 12, deadline: now + 500ms },
    Item { value: "thanks", length: 15, deadline: now + 800ms },
    Item { value: "essay", length: 400, deadline: now + 100ms },
  ])

  loop {
    for rejection in decision.rejections {
      Console.print("{rejection.item.value} is {rejection.reason}")
    }

    for dispatch in decision.dispatches {
      Console.print("worker {dispatch.worker} runs {dispatch.items.map(item => item.value).join(", ")}")
    }

    wake_at = decision.next_decision else break
    _ = Timer.sleep(wake_at - Clock.monotonic())
    decision = batches.decide(Clock.monotonic())
  }
}
```

That prints `essay is too_late` at once, and `worker 0 runs hello, thanks` after 420 ms. For items that arrive over time, read demo/main.stet, which `stet build demo/main.stet -o tmp/demo` builds.

## What's proved, and what's only tested
These are proved for any table, settings and times:
- By your table, every batch that you're told to start finishes by its earliest deadline.
- An item that can't finish in time even alone comes straight back.
- Padding is never more of a batch than the share that you chose.
- No item is lost, repeated or made up.
- No worker is given a batch while it's down or counts as busy.
- No batch starts while it could safely wait, on its own worker or on one that starts nothing then.
- If you call when you're asked to, an accepted item is only turned away if its worker goes down, or is busy for longer than planned.
- Every decision returns, and doesn't panic.

Speed, recovery from overload, the choice of a worker and the breaking of ties are only tested. Nothing says that the grouping is the best possible.

That's enough to begin with. The rest of this page has [each call](#the-calls), the [limits](#limits), the [timings](#timings) and [the proofs in full](#the-proofs-and-tests-in-full).

## The calls
### Setting up
`TimeTable.new(lengths, rows)` makes a table. It fails if the lengths or the sizes don't rise, or if a row's times are missing, too many or not positive. A size or a length that isn't listed is rounded up to the next that is, and the last row is the largest batch. A row may stop early, to rule out large batches of long items. The times are used as given, even if they're noisy and don't rise. Use worst-case times that include handing the batch over.

`Batcher<T>.new(settings)` makes a batcher for items that carry a T of yours. Besides the table and the number of workers, it takes these:
- `max_padding_percent` is the most of a batch that may be padding. A batch is padded to its longest item, so lengths 50 and 100 make a batch of 200, of which 25% is padding.
- `margin` is how late your calls may be, as when a timer fires late. The plan leaves that much spare time before every start.
- `overrun_allowance` is optional, and is for callers that [report](#reporting-what-the-workers-do).

### Deciding
`decide(now, arrivals)` returns the `dispatches` to start now, the `rejections`, and the time of the `next_decision`, which is none once nothing is waiting. A worker then counts as busy for exactly the table's time from `now`, unless you report otherwise or set the allowance.

An item joins the batch to which it adds the least padding, or else starts a new one. If it can't, it's rejected:

| Reason | When it's given |
|-|-|
| `:too_long` | The table has no time for the item alone. |
| `:too_late` | It can't finish in time even alone. |
| `:no_room` | It can neither join a batch nor run alone without making an accepted item late. |
| `:crowded` | It would fit alone, but the batcher is crowded, and its batch would have no time to fill. |

Crowding keeps batches large under overload, so you needn't pause after a rejection. A `:no_room` makes the batcher crowded until that item's deadline, unless every worker is down at the time. An arrival that can join a batch then still does. One that could only start a batch needs a worker that's idle, or that has room for a full batch of its length by its deadline. An idle worker is up, and has nothing running or planned. A full batch is the largest that the table lets that length grow to. Items that were already accepted never get `:crowded`.

A batch that can no longer start in time is *overdue*. If your call is later than the margin allows, the overdue batches are formed again, and any of their items that no longer fit are rejected.

`plan()` returns the waiting batches, each with its worker and the last moment at which it can start there. A batch that comes due moves to another worker if that lets it wait longer, so a call may dispatch nothing.

### Reporting what the workers do
`decide_with_reports(now, reports, arrivals)` applies your reports, and then decides. Each dispatch comes with a number, which counts from 1 across all workers, and includes those that `decide` returned. This caller is its own worker, and reports each batch's end as soon as it comes:

```stet
import local/batcher { Batcher, Item, Report, Row, Settings, TimeTable }

fn main() {
  var batches = Batcher<Text>.new(Settings {
    times: TimeTable.new([32], [Row { size: 1, times: [200ms] }]),
    workers: 1,
    max_padding_percent: 20,
    margin: 20ms,
    overrun_allowance: 10ms,  // This is a promise to report every batch's end.
  })

  now = Clock.monotonic()
  var decision = batches.decide_with_reports(now, [], [
    Item { value: "hello", length: 12, deadline: now + 300ms },
    Item { value: "thanks", length: 15, deadline: now + 600ms },
  ])

  loop {
    for rejection in decision.rejections {
      Console.print("{rejection.item.value} is {rejection.reason}")
    }

    var reports = List<Report>()
    for (number, dispatch) in decision.dispatches {
      Console.print("batch {number} is {dispatch.items.map(item => item.value).join(", ")}")
      _ = Timer.sleep(120ms)  // The real work goes here. Report its end even if it fails.
      reports.push(:ended(number))
    }

    if reports.is_empty() {
      wake_at = decision.next_decision else break
      _ = Timer.sleep(wake_at - Clock.monotonic())
    }

    decision = batches.decide_with_reports(Clock.monotonic(), reports)
  }
}
```

That prints `batch 1 is hello` after 80 ms, and `batch 2 is thanks` after 380 ms. If your workers run alongside you, also call whenever one has something to report.

| Report | What it does |
|-|-|
| `:ended(number)` | That batch is over, however it went. Its worker stops counting as busy, even if it was reported busy for longer. It only counts for a worker's latest dispatch, and only once. |
| `:busy(worker, until)` | The worker counts as busy until then, unless it already does for longer. |
| `:down(worker)` | The worker is given no batch, has no room, can't keep a batch waiting, and isn't idle. |
| `:up(worker)` | The worker is no longer down. |

Reports take effect in the order given, before anything else, so down and then up in one call disturbs nothing. Down and up may be repeated, and don't change how long a worker counts as busy. An end doesn't bring a worker up. An end that doesn't count, or a report on a worker that doesn't exist, changes nothing and comes back in `ignored`.

Freed time is room at once, but batches still wait until their last moments. A busy worker loses the batches that are now overdue, and one that's down loses them all. Each of those moves whole if any worker has room for it, however crowded the batcher is. The items of the others take turns again before the arrivals, and any that don't fit get `:too_late` or `:no_room`.

Setting `overrun_allowance` is a promise to report every batch's end. A call that finds a worker's time up, and its batch not reported ended, then counts it as busy until `now` plus the allowance. That can happen any number of times, and asks for no extra calls.

### Cancelling
`cancel(now, picks)` takes out the waiting items whose values your function picks. It returns them as `cancelled`, in the order that `plan()` had them, with a new `next_decision`:

```stet
import local/batcher { Batcher, Item, Row, Settings, TimeTable }

data Request { id: Int, prompt: Text }

fn main() {
  times = TimeTable.new([32], [Row { size: 1, times: [40ms] }, Row { size: 4, times: [60ms] }])
  settings = Settings { times, workers: 1, max_padding_percent: 20, margin: 20ms }
  var batches = Batcher<Request>.new(settings)

  now = Clock.monotonic()
  _ = batches.decide(now, [
    Item { value: Request { id: 1, prompt: "hello" }, length: 12, deadline: now + 300ms },
    Item { value: Request { id: 2, prompt: "thanks" }, length: 15, deadline: now + 600ms },
  ])

  // Only those that come back are cancelled. Any other waiting item is still on its way.
  hung_up = Set.of([1, 7])
  cancellation = batches.cancel(Clock.monotonic(), request => hung_up.has(request.id))
  for item in cancellation.cancelled { Console.print("{item.value.prompt} is cancelled") }

  // This replaces the time that `decide` gave. If it has already come, there's no wait.
  var next_decision = cancellation.next_decision
  while next_decision is some(wake_at) {
    _ = Timer.sleep(wake_at - Clock.monotonic())
    decision = batches.decide(Clock.monotonic())
    for rejection in decision.rejections {
      Console.print("{rejection.item.value.prompt} is {rejection.reason}")
    }

    for dispatch in decision.dispatches {
      Console.print("running {dispatch.items.map(item => item.value.prompt).join(", ")}")
    }

    next_decision = decision.next_decision
  }
}
```

That prints `hello is cancelled` at once, and `running thanks` after 540 ms.

The rest of a batch keeps its order and its worker, and takes the padded length, time and deadline of the items that are left. It goes after any batches that share its deadline. Freed time is room at once. The call dispatches and rejects nothing, even if a batch is due or overdue. It doesn't apply the overrun allowance or end crowding, and picking an item that isn't waiting does nothing.

A picked item has to stay in these cases:
- The rest of its batch would be over the padding limit. Lengths 100, 100 and 50 are 17% padding, but 25% without one 100.
- The table has no time for the rest of its batch.
- A batch that can still start in time would lose its start or its margin. By a noisy table, the rest of a batch can take longer. By any table, the rest of an overdue batch can go after one that isn't overdue, and push it forward.

The batch's other picked items still go if they can, and a batch whose items are all picked always goes.

## Limits
### Planning
- Grouping is greedy, and room and last moments are judged by the plan as it stands. A full rearrangement could sometimes fit an item that gets `:no_room`, or let a batch wait longer.
- An urgent item joins a patient one even if that makes it much slower, and the worker then has no time for other urgent items.
- A tie between workers goes to the lowest number, so worker 0 gets most of the work, and losing it costs far more than its share.
- A call that's only just past its margin can reject an item that still has time, since the other batches keep their margins.
- Dispatches are timed from `now`, so keep a call short by passing a large backlog in parts.
- After 2^63 − 1 dispatches, their numbers would start again.

### Overload
- Nothing guarantees how many items get through, or that losses end after a burst. A few steady loads with short waits, mostly near the workers' capacity, go on losing items. For example, two workers whose batches of 1, 2 and 4 take 10, 11 and 13 ms can serve an item every 1.8 ms that's due 27 ms later. After a burst of 20 they lose 35% of the items for good.
- Room for a full batch is only a test for getting in. The item is planned as a batch of one, and no time is set aside for it to fill.
- A row so large that no batch reaches it can get more items refused as `:crowded`, since room for a full batch is then harder to find.
- Crowding that had already begun runs on through an outage of every worker.

### Workers that fail
- Dispatched items never come back, so send them again if their worker dies.
- With the allowance set, pass on every end that you know of in each call, since a batch that's planned right after another loses its place if that end is missing. A worker that died in a batch needs that batch reported ended, as well as being reported up.
- Report a hung worker down. If you don't, and there's no allowance, it counts as free once the table's time is up, so items are dispatched to it and lost.
- With the allowance, a hung worker is given no more batches, but it always looks about to be free. So items go on being planned on it, even while others are idle, and wait until about their last moments. They then move or are rejected, as a busy worker's are. None waits for ever, but you hear too late to do much about it, and more are lost than if you had reported the worker down.

### Cancelled items
- A picked item that stays is dispatched or rejected like any other. No pick is remembered, so pick it again once its batch has changed. With the benchmark's table and lengths, about 6% of the items that were picked one at a time had to stay.
- The rest of a batch is never split to let an item go, and batches that shrink don't merge.
- A cancel doesn't protect an overdue batch, except that its last moment can't be put before the clock's start. It's formed again at the next decision, and its items may fare worse than they would have without the cancel.
- Your function may be asked about an item more than once, and can't have effects.

### The proofs
- The proofs are about the table's times and your reports, and not what your workers really do.
- They don't cover running out of memory, or say how long a call takes.
- They're checked for items that carry an Int, and `decide`'s for a Text too. The code never looks at that value, except to pass it to your function in `cancel`.
- To rely on there being no panic with your own item type, put `claim never panics` on your function that calls the package, as test/importer.sh does. A program that says `must not panic` can't be released with it, since Stet doesn't accept these proofs for that line.

## Timings
A decision takes time in proportion to the number of workers, and so does each end that you report. Each arrival, and each batch that comes due, adds time in proportion to the number of workers and of waiting batches. Under overload, an arrival may ask every worker about each of those. A batch that moves whole, or an item that's placed again, costs up to as much as an arrival. A cancel looks at every waiting item, so pick many in one call if you can.

| Work | Rough time |
|-|-|
| Admitting an item on 8 workers that keep up | 1 µs |
| Admitting one with 100,000 waiting, in batches of 32 | 20 µs |
| Admitting one on 128 overloaded workers | 65 µs |
| Admitting 80,000 items, in batches of 4 | 15 s |
| Deciding when 1,600 of 2,400 workers come due, and half of those batches move | 70 ms |
| Reporting one of 8 workers down, with 100,000 items in batches of 32 that all move whole | 15 ms |
| The same, with 80,000 items in batches of 4 | 1 s |
| Cancelling one of 100,000 waiting items | 1 ms |
| Cancelling half of them | 10 ms |
| Cancelling from 20,000 pairs on one worker that all get slower | 10 ms |
| The same if only some can, however small the table's noise is | up to 0.1 s |

The simulated workers in bench/main.stet keep up with 3,300 items a second, and serve about 3,100 when they're offered 20,000. At 3,000 a second, each due in 300 ms, a burst of 5,000 costs about 4,500 items, and then they serve every item again.

## The proofs and tests in full
### Proved of a decision
`decide_with_reports` applies its reports just as the table of reports says, returns exactly the ignored ones in order, and then answers as `decide` would. `decide` begins by applying the overrun allowance, if one is set. Besides [the rules at the top](#whats-proved-and-whats-only-tested), both calls keep these:
- `:too_late` and `:too_long` are given for just their reasons.
- A worker that gets a batch counts as busy for just that batch's time, and only reports and the allowance change that. Only the first report of its latest dispatch's end frees it early. With the allowance set, it gets no batch until its last has been reported ended.
- Dispatches are numbered 1, 2, 3 and so on in the order returned, until the numbers run out.
- An overdue batch on a worker that's down or busy moves whole, with its items in the same order, exactly if some worker has room for it at its turn. Those turns come first, by deadline and then in the order of the plan. Once they're over, no worker has room for any such batch that didn't move.
- Then items take turns: first those of the other overdue batches, and then the arrivals. Each group goes by deadline, then by length, then in the order given.
- An item that could finish alone is accepted exactly if there's room at its turn, unless it gets `:crowded`. Room means that some worker that's up has time for it, either alone or added to a waiting batch, and can keep its margins. That worker's batches may run in any order, but no other batch changes worker. An item without room gets `:no_room`, and no rejection changes the plan.
- The batcher is crowded, and an item with room gets `:crowded`, exactly as described under Deciding. Nothing else starts or prolongs crowding.
- An accepted item joins a batch if it can, and then the one to which it adds the least padding, and after that the least time.
- If no batch is overdue, a call that gives `:no_room` or `:crowded` accepts at least one arrival for each idle worker.
- A batch is only dispatched when waiting longer than the margin would make it late, or leave too little time for the rest of its worker's plan. While any worker is idle, only a batch's own deadline starts it.
- `next_decision` is exactly one margin before the earliest of the waiting batches' last moments, and you may call up to a margin after it.

### Proved of a cancel
- Only items that you pick are handed back. Each was waiting and no longer is, so it can't come out again unless you send it again. Every other item is still waiting.
- Items come back in the order of the plan. The rest of each batch is still one batch, in the same order and on the same worker, with the table's time and within the padding limit. Each plan is still in order of deadline.
- A picked item only stays for the reasons under Cancelling. It couldn't leave by itself, or along with all the other picked items in its batch. No batch is left with only items that this call picked.
- How long workers count as busy, the crowding and the numbering don't change.
- `next_decision` is one margin before the earliest last moment, but not before that batch's worker is free.
- However late you cancel, no item becomes overdue. That also holds at a decision up to the margin later, unless another of its worker's batches would have been overdue by then anyway.
- If you cancel on time, every waiting batch can still start in time, so long as you call within the margin after the new `next_decision`. That may be sooner than the time that you had, but is then no sooner than `now`.
- The call returns, and doesn't panic, unless your function does.

### Proved of the plan and the table
`plan()` lists every waiting batch once, with its worker, its items and its last moment. Starting then lets it and the later batches on its worker meet their deadlines, and starting a microsecond later doesn't. `TimeTable.new` refuses exactly the malformed tables, the lookup rounds up as described, and a full batch is the largest that a length can grow to.

### Only tested
- Random traffic checks which worker a batch goes or moves to, and how ties between batches are broken, including a shrunk batch's place among equal deadlines. It also checks that when the picked items of several batches could all leave together, they all do. The callers in tests/rules.tests are on time, late, or have a clock that goes back, and some report or cancel. An auditor compares each of their answers with an independent model, in tests/model.tests.
- Examples check which picked items go first when not all can, and which error a malformed table gets.
- tests/real_workers.tests checks what becomes of a hung worker's items over many calls.
- The benchmark and tests/bursts.tests check recovery from a burst. The latter draws loads of one length, at up to 70% of the workers' capacity.
- The scripts in test/ check speed under load, on long plans, on many workers, and of cancelling by noisy tables. Only they check that a cancel needs few passes over a plan.
