import ./helpers { at, item, new_batcher, reasons, started, values }

test "with no items there's nothing to decide" {
  var batcher = new_batcher(padding: 0)
  expect batcher.decide(at(0s)) == Decision { dispatches: [], rejections: [], next_decision: none }
}

test "an item waits until its last moment" {
  var batcher = new_batcher(padding: 0)
  only = item(1, 8, 100ms)
  expect batcher.decide(at(0s), [only]).next_decision == at(90ms)
  expect started(batcher.decide(at(90ms - 1us))) == []

  decision = batcher.decide(at(90ms))
  expect decision.dispatches
    == [Dispatch { worker: 0, items: [only], padded_length: 8, finishes_at: at(100ms) }]
  expect decision.next_decision is none
}

test "an item that can't finish even alone comes straight back" {
  var batcher = new_batcher(padding: 0)
  arrivals = [item(1, 8, 4ms), item(2, 8, 15ms - 1us), item(3, 8, 15ms), item(4, 101, 1h)]
  decision = batcher.decide(at(5ms), arrivals)
  expect reasons(decision.rejections) == [(1, :too_late), (2, :too_late), (4, :too_long)]
  expect started(decision) == [[3]]
}

test "two batches with one deadline run in turn on one worker, and side by side on two" {
  arrivals = [item(1, 8, 100ms), item(2, 9, 100ms)]
  var one = new_batcher(workers: 1, padding: 0), two = new_batcher(workers: 2, padding: 0)
  expect one.decide(at(0s), arrivals).next_decision == at(80ms)
  expect started(one.decide(at(80ms))) == [[1]]
  expect started(one.decide(at(90ms))) == [[2]]
  expect two.decide(at(0s), arrivals).next_decision == at(90ms)
  expect started(two.decide(at(90ms))) == [[1], [2]]
}

test "an accepted item keeps its place against a more urgent one" {
  var batcher = new_batcher(padding: 0)
  _ = batcher.decide(at(0s), [item(1, 80, 45ms)])
  expect reasons(batcher.decide(at(1ms), [item(2, 8, 20ms)]).rejections) == [(2, :no_room)]
  expect started(batcher.decide(at(5ms))) == [[1]]
}

test "a running batch keeps its worker" {
  var batcher = new_batcher(padding: 0)
  _ = batcher.decide(at(0s), [item(1, 80, 40ms)])
  expect reasons(batcher.decide(at(1ms), [item(2, 8, 49ms)]).rejections) == [(2, :no_room)]

  // That leaves it crowded, so the item that just fits is given to another.
  var other = new_batcher(padding: 0)
  _ = other.decide(at(0s), [item(1, 80, 40ms)])
  decision = other.decide(at(1ms), [item(3, 8, 50ms)])
  expect reasons(decision.rejections) == [] and decision.next_decision == at(40ms)
}

test "every call may be late by the margin" {
  var batcher = new_batcher(padding: 0, margin: 2ms)
  expect batcher.decide(at(0s), [item(1, 8, 100ms), item(2, 9, 100ms)]).next_decision == at(76ms)
  expect batcher.decide(at(78ms)).next_decision == at(88ms)
  expect started(batcher.decide(at(90ms))) == [[2]]
}

test "an item with less than the margin to spare starts at once" {
  var batcher = new_batcher(padding: 0, margin: 2ms)
  expect started(batcher.decide(at(0s), [item(1, 8, 11ms)])) == [[1]]
}

test "a call that's too late rejects what it must, and keeps the rest" {
  var batcher = new_batcher(padding: 0)
  _ = batcher.decide(at(0s), [item(1, 8, 50ms), item(2, 9, 100ms), item(3, 10, 100ms)])
  decision = batcher.decide(at(81ms))
  expect reasons(decision.rejections) == [(1, :too_late), (2, :no_room)]
  expect decision.next_decision == at(90ms)
}

test "a call that's past its margin keeps the other batches' margins, even if that costs an item" {
  var batcher =
    new_batcher(margin: 20ms, times: TimeTable.new([10], [Row { size: 1, times: [10ms] }]))
  expect batcher.decide(at(0s), [item(1, 10, 100ms), item(2, 10, 100ms)]).next_decision == at(40ms)

  decision = batcher.decide(at(61ms))
  expect reasons(decision.rejections) == [(1, :no_room)] and decision.next_decision == at(70ms)
  expect started(batcher.decide(at(70ms))) == [[2]]
}

test "the ends of the clock are ordinary deadlines" {
  var batcher = new_batcher(padding: 0)
  end = MonotonicTime.distant_future()
  arrivals = [item(1, 8, 0s), Item { value: 2, length: 8, deadline: end }]
  decision = batcher.decide(at(0s), arrivals)
  expect reasons(decision.rejections) == [(1, :too_late)]
  expect decision.next_decision == end - 10ms
  expect reasons(batcher.decide(end).rejections) == [(2, :too_late)]
}

test "each item that joins a batch brings its last moment forward" {
  var batcher = new_batcher(padding: 0)
  expect batcher.decide(at(0s), [item(1, 8, 100ms)]).next_decision == at(90ms)
  expect batcher.decide(at(1ms), [item(2, 8, 500ms)]).next_decision == at(88ms)
  expect batcher.decide(at(2ms), [item(3, 8, 60ms)]).next_decision == at(44ms)
  expect started(batcher.decide(at(44ms))) == [[1, 2, 3]]
}

test "an arrival can join a batch at its last moment only if that doesn't make it late" {
  var batcher = new_batcher(padding: 0)
  _ = batcher.decide(at(0s), [item(1, 8, 100ms)])
  expect started(batcher.decide(at(90ms), [item(2, 8, 1s)])) == [[1]]
  _ = batcher.decide(at(91ms), [item(3, 8, 1s), item(4, 8, 1s)])
  expect started(batcher.decide(at(984ms), [item(5, 8, 2s)])) == [[2, 3, 4, 5]]
}

test "similar lengths are grouped" {
  var batcher = new_batcher(workers: 2)
  for value, length in [8, 90, 10, 100, 9, 70] {
    _ = batcher.decide(at(0s), [item(value, length, 1s)])
  }

  expect started(batcher.decide(at(930ms))) == [[1, 3, 5]]
  expect started(batcher.decide(at(984ms))) == [[0, 2, 4]]
}

test "an item joins the batch that it pads least" {
  var batcher = new_batcher(workers: 2)
  _ = batcher.decide(at(0s), [item(1, 50, 1s), item(2, 100, 1s)])
  _ = batcher.decide(at(0s), [item(3, 80, 1s)])
  expect started(batcher.decide(at(950ms))) == [[2, 3]]
}

test "empty items are padded to 0, and don't share a batch with a longer one" {
  var batcher = new_batcher()
  (a, b, c) = (item(1, 0, 100ms), item(2, 0, 100ms), item(3, 1, 100ms))
  expect batcher.decide(at(0s), [a, b, c]).next_decision == at(78ms)
  expect batcher.decide(at(78ms)).dispatches
    == [Dispatch { worker: 0, items: [a, b], padded_length: 0, finishes_at: at(90ms) }]
  expect batcher.decide(at(90ms)).dispatches
    == [Dispatch { worker: 0, items: [c], padded_length: 1, finishes_at: at(100ms) }]
}

test "a batch stops growing at the table's largest size" {
  var batcher = new_batcher(workers: 2, padding: 0)
  _ = batcher.decide(at(0s), List.filled_by(5, value => item(value, 8, 1s)))
  expect started(batcher.decide(at(984ms))) == [[0, 1, 2, 3]]
  expect started(batcher.decide(at(990ms))) == [[4]]
}

test "a batch moves to another worker to take an urgent item" {
  var batcher = new_batcher(workers: 2, padding: 0)
  _ = batcher.decide(at(0s), [item(1, 80, 40ms)])
  _ = batcher.decide(at(0s), [item(2, 8, 1s)])
  decision = batcher.decide(at(1ms), [item(3, 8, 13ms)])
  expect started(decision) == [[2, 3]]
  expect decision.dispatches[0].worker == 1
}

test "an overdue batch is split, to save what can be saved" {
  var batcher = new_batcher(padding: 0)
  _ = batcher.decide(at(0s), [item(1, 8, 100ms), item(2, 8, 100ms), item(3, 8, 1s)])
  decision = batcher.decide(at(88ms))
  expect started(decision) == [[1, 2]] and reasons(decision.rejections) == []
  expect decision.next_decision == at(990ms)
}

test "the plan shows each batch's last moment, without the margin" {
  var batcher = new_batcher(padding: 0, margin: 1ms)
  (short, long) = (item(1, 8, 100ms), item(2, 80, 120ms))
  _ = batcher.decide(at(0s), [long, short])
  expect batcher.plan() == [
    Planned { worker: 0, items: [short], latest_start: at(69ms) },
    Planned { worker: 0, items: [long], latest_start: at(80ms) },
  ]
}

data Call {
  now: MonotonicTime,
  reports: List<Report>,
  arrivals: List<Item<Int>>,
  // When to cancel the items with even values, after the decision.
  cancel_at: MonotonicTime?,
}

// Generated values lean toward the ends of their ranges, and these clocks may run backward.
test "extreme times and margins lose no item" (
  short: Duration,
  long: Duration,
  margin: Margin,
  padding: Percent,
  has_two_workers: Bool,
  overrun_allowance: Allowance?,
  calls: List<Call>,
) {
  (quick, slow) = (max(short.abs(), 1us), max(long.abs(), 1us))
  times = TimeTable.new(
    [8, 1 << 56],
    [Row { size: 1, times: [quick, slow] }, Row { size: 3, times: [slow, quick] }],
  )
  workers = if has_two_workers { 2 } else { 1 }
  var batcher = new_batcher(workers, padding, margin, overrun_allowance, times)
  var waiting = 0
  for call in calls {
    decision = batcher.decide_with_reports(call.now, call.reports, call.arrivals)
    waiting += call.arrivals.size
      - decision.rejections.size
      - decision.dispatches.sum(((_, dispatch)) => dispatch.items.size)
    if call.cancel_at is some(now) {
      waiting -= batcher.cancel(now, value => value % 2 == 0).cancelled.size
    }

    expect batcher.plan().sum(each => each.items.size) == waiting
  }
}

test "by a noisy table, a batch may fit a gap that's too short for one item" {
  times =
    TimeTable.new([10, 100], [Row { size: 1, times: [10ms, 40ms] }, Row { size: 2, times: [4ms] }])
  var batcher = new_batcher(workers: 2, padding: 0, times: times)
  for each in [item(1, 80, 40ms), item(2, 8, 1s), item(3, 90, 45ms), item(4, 8, 10ms)] {
    expect reasons(batcher.decide(at(0s), [each]).rejections) == []
  }

  expect started(batcher.decide(at(1ms))) == [[2, 4]]
}

test "of the items in one call, the more urgent is admitted first, even if it's longer" {
  (urgent, other) = (item(1, 80, 40ms), item(2, 8, 45ms))
  var batcher = new_batcher(padding: 0)
  decision =
    batcher.decide(at(0s), if each(true, false) { [urgent, other] } else { [other, urgent] })
  expect started(decision) == [[1]] and reasons(decision.rejections) == [(2, :no_room)]
}

test "of the items in one call that share a deadline, the shorter is admitted first" {
  (short, long) = (item(1, 8, 10ms), item(2, 9, 10ms))
  var batcher = new_batcher(padding: 0)
  decision = batcher.decide(at(0s), if each(true, false) { [short, long] } else { [long, short] })
  expect started(decision) == [[1]] and reasons(decision.rejections) == [(2, :no_room)]
}

test "items that share a deadline and a length are admitted in the order given" {
  // There are enough of them that a sort which isn't stable would show.
  var batcher = new_batcher(padding: 0)
  order = List.filled_by(100, index => index * 37 % 100)
  decision = batcher.decide(at(0s), order.map(value => item(value, 8, 16ms)))
  expect started(decision) == [copy order[..4]]
  expect reasons(decision.rejections) == order[4..].map(value => (value, Reason.no_room))
}

test "after a late call, an accepted item is placed before an arrival that would sort ahead of it" {
  var batcher = new_batcher(padding: 0)
  _ = batcher.decide(at(0s), [item(1, 8, 100ms), item(2, 8, 105ms)])
  decision = batcher.decide(at(95ms), [item(3, 7, 105ms)])
  expect started(decision) == [[2]]
  expect reasons(decision.rejections) == [(1, :too_late), (3, :no_room)]
}

test "among batches that it pads equally, an item joins the one to which it adds the least time" {
  // The last item adds 6 to the padding of either batch, but 10 ms to one and 38 ms to the other.
  var batcher = new_batcher(workers: 2)
  (short_due, long_due) = each((1s, 2s), (2s, 1s))
  _ = batcher.decide(at(0s), [item(1, 10, short_due), item(2, 22, long_due)])
  _ = batcher.decide(at(0s), [item(3, 16, 3s)])
  expect batcher.plan().map(each => values(each.items)).sorted() == [[1], [2, 3]]
}

test "a batch doesn't start early to make way for another, if some other worker is free" {
  // Items 1 and 3 have to share a worker, until item 4 hurries item 2 off the other one.
  var batcher = new_batcher(workers: 2, padding: 0)
  for each in [item(1, 8, 1s), item(2, 80, 1s), item(3, 90, 1s)] {
    _ = batcher.decide(at(0s), [each])
  }

  var decision = batcher.decide(at(0s), [item(4, 80, 50ms)])
  expect started(decision) == [[2, 4]]

  var starts = List<(Duration, List<Int>)>()
  while decision.next_decision is some(next) {
    decision = batcher.decide(next)
    for items in started(decision) { starts.push((next - at(0s), items)) }
  }

  expect starts == [(960ms, [3]), (990ms, [1])]
}

test "if only one of two due batches can go on waiting, it's the one on the lower worker" {
  // Worker 0 gets items 1 and 4, and worker 1 gets 2 and 5. Item 6 hurries item 3 off worker 2.
  var batcher = new_batcher(workers: 3, padding: 0)
  for index, length in [7, 8, 80, 9, 10] {
    _ = batcher.decide(at(0s), [item(index + 1, length, 1s)])
  }

  expect started(batcher.decide(at(0s), [item(6, 80, 50ms)])) == [[3, 6]]
  expect started(batcher.decide(at(980ms))) == [[2]]
  expect started(batcher.decide(at(990ms))) == [[4], [5], [1]]
}

test "when the numbers run out, they start again" {
  var batcher = new_batcher(workers: 2, padding: 0)
  batcher.last_dispatch = Int.max_value() - 1
  decision = batcher.decide_with_reports(at(0s), [], [item(1, 8, 10ms), item(2, 9, 10ms)])
  expect decision.dispatches.map(each => each.0) == [Int.max_value(), 1]
}
