// What cancelling does, as a caller sees it.
import ../batcher { Batcher, Cancellation, Dispatch, Item, Row, Settings, TimeTable }
import ../helpers {
  Ticket, at, item, long_item, new_batcher, planned, reasons, sample_times, started, values,
}

// Returns the values that are handed back, and the next decision time.
fn cancel(edit batcher: Batcher<Int>, now: Duration, picked: [Int]) -> (List<Int>, Duration?) {
  answer = batcher.cancel(at(now), value => picked.has(value))
  (values(answer.cancelled), answer.next_decision.map(time => time - at(0s)))
}

test "the rest of a batch waits until its own last moment" {
  var batcher = new_batcher()
  (a, b, c) = (item(1, 10, 50ms), item(2, 10, 100ms), item(3, 10, 100ms))
  expect batcher.decide(at(0s), [a, b, c]).next_decision == at(34ms)
  expect batcher.cancel(at(10ms), value => value == 1)
    == Cancellation { cancelled: [a], next_decision: at(88ms) }
  expect batcher.decide(at(88ms)).dispatches
    == [Dispatch { worker: 0, items: [b, c], padded_length: 10, finishes_at: at(100ms) }]
}

test "picking an item that isn't waiting does nothing, even to a later one with its value" {
  var batcher = new_batcher()
  _ = batcher.decide(at(0s), [item(1, 10, 50ms)])
  expect cancel(edit batcher, 10ms, [1]) == ([1], none) and planned(batcher) == []
  expect cancel(edit batcher, 11ms, [1]) == ([], none)

  expect batcher.decide(at(12ms), [item(1, 10, 50ms)]).next_decision == at(40ms)
  expect started(batcher.decide(at(40ms))) == [[1]]
  expect cancel(edit batcher, 41ms, [1]) == ([], none)
}

test "the rest of a batch is padded to its own longest item" {
  var batcher = new_batcher()
  _ = batcher.decide(at(0s), [item(1, 10, 100ms), item(2, 11, 100ms)])
  expect planned(batcher) == [(0, [1, 2], 50ms)]
  expect cancel(edit batcher, 5ms, [2]) == ([2], 90ms)
  expect batcher.decide(at(90ms)).dispatches == [
    Dispatch { worker: 0, items: [item(1, 10, 100ms)], padded_length: 10, finishes_at: at(100ms) },
  ]
}

test "the rest of a batch goes after those that share its new deadline" {
  var batcher = new_batcher()
  _ = batcher.decide(at(0s), [item(1, 10, 50ms), item(2, 10, 120ms), item(3, 100, 120ms)])
  expect planned(batcher) == [(0, [1, 2], 38ms), (0, [3], 80ms)]
  expect cancel(edit batcher, 10ms, [1]) == ([1], 70ms)
  expect planned(batcher) == [(0, [3], 70ms), (0, [2], 110ms)]
}

test "freed time is room at once, but crowding goes on" {
  var batcher = new_batcher()
  first = batcher.decide(at(0s), [long_item(), item(1, 100, 80ms), item(2, 10, 85ms)])
  expect reasons(first.rejections) == [(2, :no_room)]

  var untold = copy batcher
  expect cancel(edit batcher, 5ms, [1]) == ([1], none)
  arrivals = [item(3, 10, 55ms), item(4, 10, 56ms)]
  expect reasons(batcher.decide(at(6ms), arrivals).rejections) == [(3, :crowded)]
  expect planned(batcher) == [(0, [4], 46ms)]
  expect reasons(untold.decide(at(6ms), arrivals).rejections) == [(3, :no_room), (4, :no_room)]
}

test "items are handed back in the order of the plan, and the rest stay on their workers" {
  var batcher = new_batcher(workers: 2)
  arrivals = [item(1, 10, 100ms), item(2, 100, 90ms), item(3, 10, 100ms), item(4, 10, 100ms)]
  _ = batcher.decide(at(0s), arrivals)
  expect planned(batcher) == [(0, [2], 50ms), (1, [1, 3, 4], 84ms)]
  expect cancel(edit batcher, 10ms, [4, 2, 1, 99]) == ([2, 1, 4], 90ms)
  expect planned(batcher) == [(1, [3], 90ms)]
}

test "cancelling leaves a batch that's due, and takes from one that's overdue" {
  var batcher = new_batcher(margin: 2ms)
  _ = batcher.decide(at(0s), [item(1, 10, 50ms), item(2, 100, 200ms)])
  var (late, later) = (copy batcher, copy batcher)

  expect cancel(edit batcher, 39ms, [2]) == ([2], 38ms)
  expect started(batcher.decide(at(39ms))) == [[1]]

  expect cancel(edit late, 45ms, [1]) == ([1], 158ms)

  expect cancel(edit later, 45ms, [2]) == ([2], 38ms)
  expect reasons(later.decide(at(45ms)).rejections) == [(1, :too_late)]
}

test "cancelling doesn't apply the overrun allowance" {
  var batcher = new_batcher(allowance: 5ms)
  _ = batcher.decide(at(0s), [long_item(), item(1, 10, 50ms), item(2, 100, 150ms)])
  expect cancel(edit batcher, 40ms, [2]) == ([2], 40ms)

  decision = batcher.decide_with_reports(at(40ms), [:ended(1)])
  expect decision.dispatches.map(each => (each.0, values(each.1.items))) == [(2, [1])]
}

test "batches that shrink go behind their equals in their old order, and don't merge" {
  var batcher = new_batcher()
  _ = batcher.decide(at(0s), List.filled_by(9, value => item(value, 10, 100ms)))
  expect planned(batcher) == [(0, [0, 1, 2, 3], 58ms), (0, [4, 5, 6, 7], 74ms), (0, [8], 90ms)]
  expect cancel(edit batcher, 1ms, [7, 5, 0, 1, 2]) == ([0, 1, 2, 5, 7], 68ms)
  expect planned(batcher) == [(0, [8], 68ms), (0, [3], 78ms), (0, [4, 6], 88ms)]
}

test "every waiting item with a picked value is handed back" {
  var batcher = new_batcher()
  _ = batcher.decide(at(0s), [item(1, 10, 50ms), item(2, 10, 50ms), item(1, 100, 200ms)])
  expect cancel(edit batcher, 1ms, [1]) == ([1, 1], 40ms)
}

test "items can be picked by a field, even if they can't be copied" {
  settings = Settings { times: sample_times(), workers: 1, max_padding_percent: 20, margin: 0s }
  var batcher = Batcher<Ticket>.new(settings)
  _ = batcher.decide(at(0s), [Item { value: Ticket { seat: 7 }, length: 10, deadline: at(1s) }])
  expect batcher.cancel(at(0s), ticket => ticket.seat == 7).cancelled[0].value.seat == 7
}

test "an item stays if the rest of its batch would have too much padding" {
  var batcher = new_batcher()
  _ = batcher.decide(at(0s), [item(1, 100, 200ms), item(2, 100, 200ms), item(3, 50, 201ms)])
  expect cancel(edit batcher, 1ms, [1]) == ([], 130ms)
  expect planned(batcher) == [(0, [1, 2, 3], 130ms)]
  expect cancel(edit batcher, 2ms, [1, 3]) == ([1, 3], 160ms)
}

test "an item stays if the table has no time for the rest of its batch" {
  rows: List<Row> = [
    Row { size: 1, times: [10ms, 10ms] },
    Row { size: 2, times: [12ms] },
    Row { size: 3, times: [14ms, 14ms] },
  ]

  var batcher = new_batcher(times: TimeTable.new([10, 11], rows))
  _ = batcher.decide(at(0s), [item(1, 10, 50ms), item(2, 10, 50ms), item(3, 11, 50ms)])
  expect cancel(edit batcher, 1ms, [1]) == ([], 36ms)
  expect started(batcher.decide(at(36ms))) == [[1, 2, 3]]
}

// One short item takes longer than two.
fn noisy_times() -> TimeTable {
  TimeTable.new(
    [10, 100],
    [Row { size: 1, times: [20ms, 40ms] }, Row { size: 2, times: [12ms] }],
  ) catch e {
    panic("the table is well formed")
  }
}

test "a batch may get slower, so long as the next decision can be a margin late" {
  var batcher = new_batcher(margin: 2ms, times: noisy_times())
  _ = batcher.decide(at(0s), [item(1, 10, 50ms), item(2, 10, 50ms)])
  var later = copy batcher

  expect cancel(edit batcher, 28ms, [1]) == ([1], 28ms)
  expect started(batcher.decide(at(30ms))) == [[2]]

  expect cancel(edit later, 28ms + 1us, [1]) == ([], 36ms)
  expect started(later.decide(at(38ms))) == [[1, 2]]
}

// Returns a batcher whose worker is busy until 40 ms, and then has 4 ms to spare.
fn nearly_full() -> Batcher<Int> {
  var batcher = new_batcher(times: noisy_times())
  arrivals = [long_item(), item(1, 10, 70ms), item(2, 10, 70ms), item(3, 100, 96ms)]
  _ = batcher.decide(at(0s), arrivals)
  expect planned(batcher) == [(0, [1, 2], 44ms), (0, [3], 56ms)]
  batcher
}

test "an item stays if the rest of its batch would make another batch late" {
  var batcher = nearly_full()
  expect cancel(edit batcher, 1ms, [1]) == ([], 44ms)
  expect started(batcher.decide(at(44ms))) == [[1, 2]]
  expect started(batcher.decide(at(56ms))) == [[3]]
}

test "an overdue batch may get slower, if the batches after it keep their starts" {
  var batcher = nearly_full()
  expect cancel(edit batcher, 45ms, [1]) == ([1], 40ms)
  expect planned(batcher) == [(0, [2], 36ms), (0, [3], 56ms)]
}

fn slow_singles() -> TimeTable {
  TimeTable.new([10], [Row { size: 1, times: [20ms] }, Row { size: 2, times: [12ms] }])
}

// Returns a batcher with two pairs that run back to back, from 18 ms and from 30.
fn two_pairs() -> Batcher<Int> {
  var batcher = new_batcher(times: slow_singles())
  arrivals = [item(1, 10, 30ms), item(2, 10, 30ms), item(3, 10, 42ms), item(4, 10, 42ms)]
  expect batcher.decide(at(0s), arrivals).next_decision == at(18ms)
  batcher
}

test "a late cancel doesn't slow a batch that can still start in time" {
  var batcher = two_pairs()
  expect cancel(edit batcher, 23ms, [1, 2, 3]) == ([1, 2], 30ms)
  expect started(batcher.decide(at(30ms))) == [[3, 4]]
}

test "a late cancel may slow a batch that can't" {
  var batcher = two_pairs()
  expect cancel(edit batcher, 23ms, [1, 3]).0 == [1]
  expect reasons(batcher.decide(at(23ms)).rejections) == [(2, :too_late)]
  expect started(batcher.decide(at(30ms))) == [[3, 4]]
}

// This needs no noise in the table.
test "the rest of an overdue batch doesn't push another past its own" {
  var batcher = new_batcher()
  _ = batcher.decide(at(0s), [item(1, 10, 20ms), item(2, 10, 65ms), item(3, 100, 60ms)])
  expect planned(batcher) == [(0, [1, 2], 8ms), (0, [3], 20ms)]
  var sooner = copy batcher

  expect cancel(edit batcher, 16ms, [1]).0 == []
  _ = batcher.decide(at(16ms))
  expect started(batcher.decide(at(20ms))) == [[3]]

  expect cancel(edit sooner, 15ms, [1]) == ([1], 15ms)
}

test "an item that has to stay doesn't keep the others that were picked from its batch" {
  var batcher = new_batcher()
  arrivals = [item(1, 100, 200ms), item(2, 100, 201ms), item(3, 75, 202ms), item(4, 50, 203ms)]
  _ = batcher.decide(at(0s), arrivals)
  expect cancel(edit batcher, 1ms, [1, 3]) == ([3], 130ms)
  expect planned(batcher) == [(0, [1, 2, 4], 130ms)]
}

test "picked items leave together even if none could leave by itself" {
  var batcher = new_batcher()
  _ = batcher.decide(at(0s), [item(1, 100, 200ms), item(2, 100, 200ms), item(3, 50, 201ms)])
  expect cancel(edit batcher, 1ms, [1, 2]) == ([1, 2], 161ms)
}

test "time that a later batch frees lets an earlier one get slower in the same call" {
  var batcher = nearly_full()
  expect cancel(edit batcher, 1ms, [3, 1]) == ([1, 3], 50ms)
}

test "of two batches that would get slower, the first takes the spare time" {
  var batcher = new_batcher(times: noisy_times())
  _ = batcher.decide(at(0s), List.filled_by(4, value => item(value, 10, 35ms)))
  expect cancel(edit batcher, 0s, [2, 0]) == ([0], 3ms)
  expect planned(batcher) == [(0, [2, 3], 3ms), (0, [1], 15ms)]
}

test "of two batches that would get slower, the one that would be due later takes the spare time" {
  var batcher = new_batcher(times: noisy_times())
  _ = batcher.decide(at(0s), List.filled_by(4, value => item(value, 10, 32ms + 1ms * value)))
  expect cancel(edit batcher, 0s, [0, 2]) == ([2], 3ms)
  expect planned(batcher) == [(0, [0, 1], 3ms), (0, [3], 15ms)]
}

test "a batch that's due moves to a worker that a cancel has emptied" {
  var batcher = new_batcher(workers: 2)
  _ = batcher.decide(at(0s), [item(1, 10, 100ms), item(2, 100, 100ms), item(3, 50, 100ms)])
  expect planned(batcher) == [(0, [1], 50ms), (0, [2], 60ms), (1, [3], 60ms)]
  expect cancel(edit batcher, 10ms, [3]) == ([3], 50ms)

  expect started(batcher.decide(at(50ms))) == []
  expect planned(batcher) == [(0, [2], 60ms), (1, [1], 90ms)]
  for (now, worker, value) in [(60ms, 0, 2), (90ms, 1, 1)] {
    decision = batcher.decide(at(now))
    expect started(decision) == [[value]] and decision.dispatches[0].worker == worker
  }
}

test "a late cancel may slow a batch that's in time, so long as that keeps its margin" {
  var batcher = new_batcher(margin: 2ms, times: slow_singles())
  _ = batcher.decide(
    at(0s),
    List.filled_by(4, n => item(n + 1, 10, if n < 2 { 30ms } else { 60ms })),
  )
  expect planned(batcher) == [(0, [1, 2], 18ms), (0, [3, 4], 48ms)]
  var later = copy batcher

  expect cancel(edit batcher, 38ms, [3]).0 == [3]
  decision = batcher.decide(at(38ms))
  expect reasons(decision.rejections) == [(1, :too_late), (2, :too_late)]
  expect started(decision) == [[4]]

  expect cancel(edit later, 39ms, [3]).0 == []
  other = later.decide(at(39ms))
  expect reasons(other.rejections) == [(1, :too_late), (2, :too_late)]
  expect started(other) == [] and other.next_decision == at(46ms)
  expect started(later.decide(at(46ms))) == [[3, 4]]
}

test "an item that had to stay only leaves if it's picked again" {
  var batcher = new_batcher()
  _ = batcher.decide(at(0s), [item(1, 100, 200ms), item(2, 100, 200ms), item(3, 50, 201ms)])
  expect planned(batcher) == [(0, [1, 2, 3], 130ms)]
  expect cancel(edit batcher, 1ms, [1]).0 == []
  expect cancel(edit batcher, 1ms, [2]).0 == []
  expect cancel(edit batcher, 1ms, [3]) == ([3], 150ms)
  expect cancel(edit batcher, 1ms, [1, 2, 3]) == ([1, 2], none)
}
