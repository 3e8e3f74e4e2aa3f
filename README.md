# batcher
A Stet package that forms batches as late as is safe. You give it a table of processing times, a number of workers, and items that each have a length and a deadline. It groups similar lengths, holds each batch until its last moment, and tells you what to start, what to turn away and when to ask again. You can also report what the workers really do, and cancel items that are still waiting. It reads no clock and runs nothing itself.

Add it with `stet add PATH/TO/THIS/FOLDER local/batcher`, and then:

```stet
import local/batcher { Batcher, Item, Row, Settings, TimeTable }

fn main() {
  // The columns are padded lengths, and the rows are batch sizes.
  times = TimeTable.new([32, 512], [
    Row { size: 1, times: [40ms, 200ms] },
    Row { size: 4, times: [60ms, 320ms] },
  ])

  settings = Settings { times, workers: 2, max_padding_percent: 20, margin: 20ms }
  var batches = Batcher<Text>.new(settings)

  now = Clock.monotonic()
  var decision = batches.decide(now, [
    Item { value: "hello", length: 12, deadline: now + 500ms },
    Item { value: "thanks", length: 15, deadline: now + 800ms },
    Item { value: "essay", length: 400, deadline: now + 100ms },
  ])

  loop {
    for rejection in decision.rejections {
      Console.print("{rejection.item.value} is {rejection.reason}")
    }

    for dispatch in decision.dispatches {
      Console.print("worker {dispatch.worker} runs {dispatch.items.map(item => item.value).join(", ")}")
    }

    wake_at = decision.next_decision else break
    _ = Timer.sleep(wake_at - Clock.monotonic())
    decision = batches.decide(Clock.monotonic())
  }
}
```

That prints `essay is too_late` at once, and `worker 0 runs hello, thanks` after 420 ms. demo/main.stet has items that arrive over time. Build it with `stet build demo/main.stet -o tmp/demo`.

## Using it
| Call | What it does |
|-|-|
| `TimeTable.new(lengths, rows)` | Makes a table, or fails if lengths or sizes don't rise, or a row's times are missing, too many or not positive. A row may stop early, to rule out large batches of long items. |
| `Batcher<T>.new(settings)` | Makes a batcher for items that carry a T of yours. |
| `decide(now, arrivals)` | Returns `dispatches` to start now, `rejections`, and `next_decision`. Call it when items arrive, and at the `next_decision` that you were last given. That's none once nothing is waiting. |
| `decide_with_reports(now, reports, arrivals)` | Applies the reports, and then does the same. Each of its `dispatches` comes with its number, and it also returns the reports that were `ignored`. |
| `cancel(now, picks)` | Takes out the waiting items whose values you pick, and returns them as `cancelled`, with a new `next_decision`. A few may have to stay. |
| `plan()` | Returns the waiting batches, each with its worker and the last moment at which it can start there. A batch that comes due moves to another worker if that lets it wait longer, so a call may dispatch nothing. |

- **Times.** A size or a length that isn't in the table is rounded up to the next that is. The last row is the largest batch. Unless you report otherwise or set the overrun allowance, a worker counts as busy for exactly the table's time from `now`. Use worst-case times that include handing the batch over.
- **Padding.** A batch is padded to its longest item. Lengths 50 and 100 make a batch of 200, of which 25% is padding.
- **Margin.** This is how late your calls may be, as when a timer fires late. The plan leaves that much spare time before every start. If a call is later still, the batches that missed their starts are formed again, and items that no longer fit are rejected.
- **Rejections.** An item is `:too_long` if the table has no time for it alone, and `:too_late` if it can't finish even alone. It gets `:no_room` if it can neither join a batch nor run alone without making an accepted item late. One that would fit alone may get `:crowded`.
- **Grouping.** An item joins the batch to which it adds the least padding, or else starts a new one. That's greedy, so a full rearrangement could sometimes fit an item that gets `:no_room`.
- **Crowding.** A `:no_room` makes the batcher crowded until that item's deadline, unless every worker is down at the time. While it's crowded, an arrival that can join a batch still does. One that could only start a batch gets `:crowded`, unless some worker that's up has nothing running or planned, or has room for a full batch of that length by the item's deadline. A full batch is the largest that the table lets that length grow to. That's only a test for getting in, so the item is planned as a batch of one, and no time is set aside. Items that were already accepted never get `:crowded`.
- **Overload.** Crowding keeps batches large, so you needn't pause after a rejection. The benchmark's workers keep up with 3,300 items a second, and serve about 3,100 when they're offered 20,000. At 3,000 a second, each due in 300 ms, a burst of 5,000 costs about 4,500 items, and then they serve every item again. Recovery isn't guaranteed: a few steady loads with short waits, mostly near the workers' capacity, go on losing items after a burst. Two workers, whose batches of 1, 2 and 4 take 10, 11 and 13 ms, serve an item every 1.8 ms that's due 27 ms later. After a burst of 20 they lose 35% of the items for good.

A call takes time in proportion to the number of workers. Each arrival and each batch that comes due adds time in proportion to the number of workers and of waiting batches, and under overload an arrival may ask every worker about each of those. bench/main.stet measures about 1 µs an item on 8 workers that keep up, 20 µs with 100,000 items waiting in batches of 32, and 65 µs on 128 overloaded workers. A call in which 1,600 of 2,400 workers come due, and half of those batches move, takes about 70 ms. Smaller batches make a deep queue dearer: 80,000 items in batches of 4 take about 15 s to admit. Dispatches are timed from `now`, so keep a call short by passing a large backlog in parts.

## Reporting what the workers do
This caller is its own worker, and reports each batch's end as soon as it comes:

```stet
import local/batcher { Batcher, Item, Report, Row, Settings, TimeTable }

fn main() {
  var batches = Batcher<Text>.new(Settings {
    times: TimeTable.new([32], [Row { size: 1, times: [200ms] }]),
    workers: 1,
    max_padding_percent: 20,
    margin: 20ms,
    overrun_allowance: 10ms,  // This is a promise to report every batch's end.
  })

  now = Clock.monotonic()
  var decision = batches.decide_with_reports(now, [], [
    Item { value: "hello", length: 12, deadline: now + 300ms },
    Item { value: "thanks", length: 15, deadline: now + 600ms },
  ])

  loop {
    for rejection in decision.rejections {
      Console.print("{rejection.item.value} is {rejection.reason}")
    }

    var reports = List<Report>()
    for (number, dispatch) in decision.dispatches {
      Console.print("batch {number} is {dispatch.items.map(item => item.value).join(", ")}")
      _ = Timer.sleep(120ms)  // The real work goes here. Report its end even if it fails.
      reports.push(:ended(number))
    }

    if reports.is_empty() {
      wake_at = decision.next_decision else break
      _ = Timer.sleep(wake_at - Clock.monotonic())
    }

    decision = batches.decide_with_reports(Clock.monotonic(), reports)
  }
}
```

That prints `batch 1 is hello` after 80 ms, and `batch 2 is thanks` after 380 ms. If your workers run alongside you, call whenever one has something to report, as well as for arrivals and at `next_decision`.

| Report | What it does |
|-|-|
| `:ended(number)` | That batch is over, however it went. Its worker stops counting as busy, even if it was reported busy for longer. It only counts for a worker's latest dispatch, and only once. |
| `:busy(worker, until)` | The worker counts as busy until then, unless it already does for longer. |
| `:down(worker)` | It's given no batch, has no room, can't keep a batch waiting, and isn't idle. |
| `:up(worker)` | It's no longer down. |

- **Order.** Reports take effect in the order given, before anything else, so down and then up in one call disturbs nothing. Down and up don't change how long a worker counts as busy, and may be repeated. An end doesn't bring a worker up.
- **Numbers.** Dispatches count from 1 across all workers, including any that `decide` returned. After 2^63 − 1 they would start again.
- **Ignored.** An end that doesn't count, or a report on a worker that doesn't exist, changes nothing and comes back in `ignored`.
- **The plan.** Freed time is room at once, but batches still wait until their last moments. Batches that can no longer start in time come off their worker's plan, and a worker that's down loses all of its batches. If that worker is down or counts as busy, each such batch first moves whole, with its items in the same order, if any worker has room for it. These batches go by deadline and then in the order of the plan, choose their workers as new batches do, and aren't hindered by crowding. The items of the other batches then take turns again, before the arrivals, and any that don't fit get `:too_late` or `:no_room`. That `:no_room` starts crowding, as any does, unless every worker is down. Crowding that had already begun runs on through an outage. Dispatched items never come back, so send them again if their worker dies.
- **Overruns.** With `overrun_allowance` set, a call that finds a worker's time up, and its batch not reported ended, counts it as busy until `now` plus the allowance. That can happen any number of times, and asks for no extra calls. Pass on every end that you know of in each call, since a batch that's planned right behind another loses its place if that end is missing. A worker that died in a batch needs that batch reported ended, as well as being reported up.
- **A hung worker that's never reported down.** With the allowance set it's given no more batches, but it always looks about to be free, so items go on being planned on it, even while other workers are idle. They wait there until about their last moments. Each batch then moves whole if a worker has room for it. If none has, its items take turns again, and any that don't fit get `:no_room`, or `:too_late` if your call is late. So none waits for ever, but you hear too late to do much about it, and more are lost than if you had reported the worker down. Without the allowance, it counts as free once the table's time is up. Its items are dispatched to it, and never come back.

Each end takes time in proportion to the number of workers, and each batch that moves whole or item that's placed again costs up to as much as an arrival. With 100,000 items waiting on 8 workers in batches of 32, a call that reports one down takes about 15 ms if its batches all move whole. With 80,000 in batches of 4 it takes about 1 s.

## Cancelling
`cancel` takes a function that says whether a value is picked, so one call can pick any number of items:

```stet
import local/batcher { Batcher, Item, Row, Settings, TimeTable }

data Request { id: Int, prompt: Text }

fn main() {
  times = TimeTable.new([32], [Row { size: 1, times: [40ms] }, Row { size: 4, times: [60ms] }])
  settings = Settings { times, workers: 1, max_padding_percent: 20, margin: 20ms }
  var batches = Batcher<Request>.new(settings)

  now = Clock.monotonic()
  _ = batches.decide(now, [
    Item { value: Request { id: 1, prompt: "hello" }, length: 12, deadline: now + 300ms },
    Item { value: Request { id: 2, prompt: "thanks" }, length: 15, deadline: now + 600ms },
  ])

  // Only those that come back are cancelled. Any other waiting item is still on its way.
  hung_up = Set.of([1, 7])
  cancellation = batches.cancel(Clock.monotonic(), request => hung_up.has(request.id))
  for item in cancellation.cancelled { Console.print("{item.value.prompt} is cancelled") }

  // This replaces the time that `decide` gave. If it has already come, there's no wait.
  var next_decision = cancellation.next_decision
  while next_decision is some(wake_at) {
    _ = Timer.sleep(wake_at - Clock.monotonic())
    decision = batches.decide(Clock.monotonic())
    for rejection in decision.rejections {
      Console.print("{rejection.item.value.prompt} is {rejection.reason}")
    }

    for dispatch in decision.dispatches {
      Console.print("running {dispatch.items.map(item => item.value.prompt).join(", ")}")
    }

    next_decision = decision.next_decision
  }
}
```

That prints `hello is cancelled` at once, and `running thanks` after 540 ms.

- **What comes back.** Items are handed back in the order that `plan()` had them. Picking one that isn't waiting does nothing, and no pick is remembered. Your function may be asked about an item more than once, and can't have effects.
- **The rest of a batch** keeps its order and its worker, and takes the padded length, time and deadline of the items that are left. It goes after any batches that share its deadline. An empty batch goes, and batches don't merge. Freed time is room at once.
- **Nothing else happens.** The call dispatches and rejects nothing, even if a batch is due or has missed its start. It doesn't apply the overrun allowance, or end crowding.
- **A picked item can have to stay.** It stays if the rest of its batch would be over the padding limit, or would have no time in the table. Lengths 100, 100 and 50 are 17% padding, but 25% without one 100, so at a limit of 20% that item stays. It also stays if its worker can't spare the time, as below. It's then dispatched or rejected like any other, unless you pick it again once its batch has changed. The batch's other picked items still go if they can, and a batch whose items are all picked always goes. With the benchmark's table and lengths, about 6% of the items that were picked one at a time had to stay.
- **Time to spare.** However late you cancel, each batch that can still start in time keeps its start and its margin, and a picked item stays if that's what it takes. That can happen in two ways. By a table whose times don't always rise, the rest of a batch can take longer. And by any table, the rest of a batch that has missed its start can go behind one that hasn't, and push it forward. A batch that has missed its start gets no such care itself, except that its last moment can't be put before the clock's start.

A call looks at every waiting item. With 100,000 waiting it takes about 1 ms to cancel one, and 10 ms to cancel half, so pick many in one call if you can. With 20,000 pairs on one worker that would each get slower, a call takes about 10 ms if they all can, and up to 0.1 s if only some can, however small the noise in the table is.

## What's proved
`decide_with_reports` applies its reports just as the table of reports says, returns exactly the ignored ones in order, and then answers as `decide` would. `decide` begins by applying the overrun allowance as described, if one is set.

For both calls, with any table, settings, times and reports:
- By the table, each dispatched batch finishes by its earliest deadline.
- An arrival that can't finish in time even alone is rejected in that same call. `:too_late` and `:too_long` are given for just those reasons.
- Padding is never more of a batch than the chosen share.
- A worker only gets a batch when it doesn't count as busy. It then counts as busy for just that batch's time, and only reports and the allowance change that.
- A worker that's down is never given a batch. With the allowance set, neither is one whose last batch hasn't been reported ended.
- Only the first report of the end of a worker's latest dispatch frees it early.
- Dispatches are numbered 1, 2, 3 and so on in the order returned, until the numbers run out.
- No item is lost, repeated or made up. Each that was waiting or arrives is then either waiting, dispatched or rejected.
- A batch that can no longer start in time on a worker that's down or busy moves whole, in the same order, exactly if some worker has room for it at its turn. Those turns come first, by deadline and then in the order of the plan. Once they're over, no worker has room for any such batch that didn't move.
- Then items take turns: first those of the other batches that can no longer start in time, and then the arrivals. Each group goes by deadline, then by length, then in the order given.
- An item that could finish alone is accepted exactly if there's room at its turn, unless it gets `:crowded`. Room means that some worker that's up has time for it, either alone or added to a waiting batch, and can keep its margins. That worker's batches may run in any order, but no other batch changes worker. An item without room gets `:no_room`, and no rejection changes the plan.
- An item with room gets `:crowded` exactly if it's an arrival, and at its turn the batcher is crowded, no worker is idle, it can join no batch, and no worker has room for a full batch of its length.
- The batcher is crowded just when `now` is before the deadline of some item that has had `:no_room` while a worker was up. So until one has, no item with room is turned away, and a call that finds every worker down leaves the crowding as it was.
- An accepted item joins a batch if it can, and then the one to which it adds the least padding, and after that the least time.
- If you call no later than the margin after `next_decision`, an accepted item is only rejected if its own worker is down, or is busy for longer than planned.
- If every batch can still start in time, a call that gives `:no_room` or `:crowded` accepts at least one arrival for each idle worker. An idle worker is up, and has nothing running or planned.
- A batch is only dispatched when waiting longer than the margin would make it late, or leave too little time for the rest of its worker's plan. No other worker that's up could have kept it waiting either, apart from those that start batches in the same call. So while any worker is idle, only a batch's own deadline starts it.
- `next_decision` is exactly one margin before the earliest of the waiting batches' last moments.
- The call returns, and doesn't panic. Running out of memory isn't covered.

For `cancel`, with any table, settings and times:
- Only items that you pick are handed back. Each was waiting and no longer is, so no later call can dispatch it, reject it or hand it back, unless you send it again. Every other item is still waiting.
- Items come back in the order of the plan. The rest of each batch is still one batch, in the same order and on the same worker, with the table's time and within the padding limit. Each plan is still in order of deadline.
- A picked item only stays for the reasons under Cancelling. It couldn't leave by itself, or along with all the other picked items in its batch. No batch is left with only items that this call picked.
- How long workers count as busy, the crowding and the numbering don't change.
- `next_decision` is one margin before the earliest last moment, but not before that batch's worker is free.
- However late you cancel, no item misses its start unless it already had. That also holds at a decision up to the margin later, if by then its worker wouldn't have missed another start anyway.
- If you cancel on time, every waiting batch can still start in time, so long as you call within the margin after the new `next_decision`. That may be sooner than the time that you had, but is then no sooner than `now`.
- The call returns, and doesn't panic, unless your function does.

`plan()` is proved to list every waiting batch once, with its worker, its items and its last moment. Starting then lets it and the later batches on its worker meet their deadlines, and starting a microsecond later doesn't. `TimeTable.new` is proved to refuse exactly the malformed tables, the table's lookup to round up as described, and a full batch to be the largest that a length can grow to.

Where the proofs stop:
- Room and last moments are judged by the plan as it stands. Nothing says that the grouping, or the sharing of batches among workers, is the best possible. A batch that can't move might still wait longer if others were rearranged.
- A batch that has already missed its start is formed again at the next decision. Nothing says that its items fare as well as they would have without a cancel.
- Nothing says how long a call takes. `cancel` goes through a plan until no more items can leave, and that it only takes a few passes is tested.
- The proofs are about the table's times and your reports, and not what your workers really do.
- Nothing says how many items get through under overload, or that losses end after a burst.
- The proofs are checked for items that carry an Int, and `decide`'s for a Text too. The code never looks at that value, except to pass it to your function in `cancel`.
- To rely on there being no panic with your own item type, put `claim never panics` on your function that calls the package, as test/importer.sh does. A program that says `must not panic` can't be released with it, since Stet doesn't accept these proofs for that line.

These are only tested:
- Which worker a batch goes or moves to, and how ties between batches are broken, including a shrunk batch's place among equal deadlines.
- That when the picked items of several batches could all leave together, they all do, and which go first when they can't.
- Which error a malformed table gets.
- What becomes of a hung worker's items over many calls (tests/real_workers.tests).
- Recovery from a burst, on the benchmark and on drawn loads of one length at up to 70% of the workers' capacity (tests/bursts.tests).
- Speed: under load (test/load.sh), on long plans (test/scaling.stet), on many workers (test/many_workers.stet), and of cancelling by noisy tables (test/noisy_cancels.stet and test/stalls.stet).

The first two are checked under random traffic by an independent auditor (tests/rules.tests), which works out each decision's rejections and plan for itself, and checks that each picked item that stays had to. Which picked items go first has only examples. Its callers are on time, late, or have a clock that goes back, and in some runs many items share a deadline. Others make random reports, with and without the allowance, or cancel at random, early or late.
