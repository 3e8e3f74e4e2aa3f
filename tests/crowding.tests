// What a :no_room does to later arrivals, as a caller sees it.
import ../batcher { Batcher, Decision, Reason, Row, TimeTable }
import ../helpers { at, item, new_batcher, planned, reasons, sample_times, started }

test "a worker goes back to serving every item soon after a burst" {
  // An item every 5 ms is easy in batches of 4, which take 16 ms, and too much in batches of 1.
  var batcher = new_batcher(), next: MonotonicTime? = none
  var refused = List<(Duration, Reason)>()
  for step in 0..2000 {
    now = 5ms * step
    while next is some(time) and time < at(now) {
      between = batcher.decide(time)
      expect reasons(between.rejections) == []
      next = between.next_decision
    }

    count = if now == 500ms { 50 } else { 1 }
    decision = batcher.decide(at(now), List.filled(count, item(step, 10, now + 100ms)))
    next = decision.next_decision
    for rejection in decision.rejections { refused.push((now, rejection.reason)) }
  }

  expect (refused.size, refused[refused.size - 1].0) == (45, 515ms)
  expect refused.count(((_, reason)) => reason == :no_room) == 43
  expect refused.count(((_, reason)) => reason == :crowded) == 2
}

// Returns a batcher whose worker is busy until 40 ms, and which is crowded until 45 ms.
fn crowded_batcher(times: TimeTable = sample_times()) -> Batcher<Int> {
  var batcher = new_batcher(times: times)
  decision = batcher.decide(at(0s), [item(1, 100, 40ms), item(2, 10, 45ms)])
  expect started(decision) == [[1]] and reasons(decision.rejections) == [(2, :no_room)]
  batcher
}

test "while it's crowded, an item that only fits alone is turned away" {
  var batcher = crowded_batcher()
  decision = batcher.decide(at(5ms), [item(3, 10, 55ms)])
  expect reasons(decision.rejections) == [(3, :crowded)] and decision.next_decision is none
}

test "crowding starts with the next turn of the same call" {
  (running, refused, last) = (item(1, 100, 40ms), item(2, 10, 45ms), item(3, 10, 55ms))
  var crowded = new_batcher(), calm = new_batcher()
  expect reasons(crowded.decide(at(0s), [running, refused, last]).rejections)
    == [(2, :no_room), (3, :crowded)]
  expect reasons(calm.decide(at(0s), [running, last]).rejections) == []
}

test "while it's crowded, an item with room for a full batch is planned alone, and can be joined" {
  var batcher = crowded_batcher()
  expect reasons(batcher.decide(at(5ms), [item(3, 10, 56ms)]).rejections) == []
  expect planned(batcher) == [(0, [3], 46ms)]
  expect batcher.decide(at(6ms), [item(4, 10, 52ms)]).next_decision == at(40ms)

  decision = batcher.decide(at(40ms))
  expect started(decision) == [[3, 4]] and decision.dispatches[0].finishes_at == at(52ms)
}

test "while it's crowded, an idle worker takes any item that fits" {
  var batcher = crowded_batcher()
  expect started(batcher.decide(at(40ms), [item(3, 10, 50ms)])) == [[3]]
}

test "crowding ends at the deadline of the item that had no room, and :crowded doesn't prolong it" {
  var batcher = crowded_batcher()
  _ = batcher.decide(at(5ms), [item(3, 100, 110ms)])
  expect planned(batcher) == [(0, [3], 70ms)]
  expect reasons(batcher.decide(at(44ms), [item(4, 10, 55ms)]).rejections) == [(4, :crowded)]
  expect started(batcher.decide(at(45ms), [item(5, 10, 55ms)])) == [[5]]
}

test "a full batch is only as large as the table lets its length grow" {
  var batcher = crowded_batcher(
    TimeTable(
      [10, 100],
      [
        Row { size: 1, times: [10ms, 40ms] },
        Row { size: 2, times: [12ms, 50ms] },
        Row { size: 4, times: [16ms] },
      ],
    )
  )

  expect reasons(batcher.decide(at(5ms), [item(3, 100, 89ms)]).rejections) == [(3, :crowded)]
  expect reasons(batcher.decide(at(5ms), [item(4, 100, 90ms)]).rejections) == []
  expect planned(batcher) == [(0, [4], 50ms)]
}

test "an item that's placed again after a late call never gets :crowded" {
  var batcher = new_batcher()
  arrivals = [item(1, 10, 62ms), item(2, 10, 62ms), item(3, 10, 72ms)]
  expect batcher.decide(at(0s), arrivals).next_decision == at(46ms)
  expect reasons(batcher.decide(at(51ms)).rejections) == [(2, :no_room)]
  expect planned(batcher) == [(0, [1], 52ms), (0, [3], 62ms)]
}

test "a clock that goes back finds the batcher crowded again" {
  var batcher = crowded_batcher()
  expect batcher.decide(at(46ms))
    == Decision { dispatches: [], rejections: [], next_decision: none }
  expect reasons(batcher.decide(at(5ms), [item(3, 10, 55ms)]).rejections) == [(3, :crowded)]
}
