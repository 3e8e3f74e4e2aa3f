// What reports and the overrun allowance do, as a caller sees it.
import ../batcher { Allowance, Batcher, Item, NumberedDecision, Report, Settings, WorkerCount }
import ../helpers {
  Ticket, at, item, long_item, new_batcher, planned, reasons, sample_times, values,
}

// Returns each dispatch's number, worker and items.
fn numbered(decision: NumberedDecision<Int>) -> List<(Int, Int, List<Int>)> {
  decision.dispatches.map(((number, each)) => (number, Int(each.worker), values(each.items)))
}

test "dispatches are numbered across all workers, and those from `decide` count too" {
  var batcher = new_batcher(workers: 2)
  expect numbered(batcher.decide_with_reports(at(0s), [], [long_item(), item(1, 10, 10ms)]))
    == [(1, 0, [1]), (2, 1, [0])]
  expect batcher.decide(at(10ms), [item(2, 10, 20ms)]).dispatches.size == 1
  expect numbered(batcher.decide_with_reports(at(20ms), [], [item(3, 10, 30ms)])) == [(4, 0, [3])]
}

test "an early end is room at once, but batches still wait until their last moments" {
  var batcher = new_batcher()
  _ = batcher.decide(at(0s), [long_item()])
  var untold = copy batcher
  if each(false, true) {
    _ = batcher.decide_with_reports(at(10ms), [:busy(0, at(90ms))])
  }

  arrivals = [item(1, 10, 30ms), item(2, 100, 200ms)]
  decision = batcher.decide_with_reports(at(20ms), [:ended(1)], arrivals)
  expect numbered(decision) == [(2, 0, [1])] and decision.next_decision == at(160ms)
  expect reasons(decision.rejections) == [] and decision.ignored == []
  expect reasons(untold.decide_with_reports(at(20ms), [], arrivals).rejections) == [(1, :no_room)]
}

test "an end only counts for a worker's latest dispatch, and only once" {
  var batcher = new_batcher()
  _ = batcher.decide(at(0s), [long_item(), item(1, 10, 50ms)])
  expect numbered(batcher.decide_with_reports(at(40ms), [])) == [(2, 0, [1])]

  reports: List<Report> = [:ended(1), :ended(7), :down(1)]
  stale = batcher.decide_with_reports(at(42ms), reports, [item(2, 10, 55ms)])
  expect stale.ignored == reports and reasons(stale.rejections) == [(2, :no_room)]

  repeated = batcher.decide_with_reports(at(44ms), [:ended(2), :ended(2)], [item(3, 10, 54ms)])
  expect repeated.ignored == [:ended(2)] and numbered(repeated) == [(3, 0, [3])]
}

test "an end is ignored if its batch hasn't started, even if it starts in that call" {
  var batcher = new_batcher()
  decision = batcher.decide_with_reports(at(0s), [:ended(0), :ended(1)], [long_item()])
  expect decision.ignored == [:ended(0), :ended(1)] and numbered(decision) == [(1, 0, [0])]
  expect batcher.decide_with_reports(at(1s), [:ended(1)]).ignored == []
}

test "a worker that an end has freed stays free if the clock goes back" {
  var batcher = new_batcher()
  _ = batcher.decide(at(0s), [long_item()])
  _ = batcher.decide_with_reports(at(20ms), [:ended(1)])
  expect numbered(batcher.decide_with_reports(at(15ms), [], [item(1, 10, 25ms)])) == [(2, 0, [1])]
}

test "a busy worker's batch is formed again, and a shorter busy takes nothing back" {
  var batcher = new_batcher()
  _ = batcher.decide(at(0s), [item(1, 10, 62ms), item(2, 10, 62ms), item(3, 10, 72ms)])
  expect planned(batcher) == [(0, [1, 2, 3], 46ms)]

  expect reasons(batcher.decide_with_reports(at(10ms), [:busy(0, at(51ms))]).rejections)
    == [(2, :no_room)]
  expect planned(batcher) == [(0, [1], 52ms), (0, [3], 62ms)]

  decision = batcher.decide_with_reports(at(11ms), [:busy(0, at(20ms))], [item(4, 10, 40ms)])
  expect decision.ignored == [] and reasons(decision.rejections) == [(4, :no_room)]
}

test "a batch needs its margin after a worker that's reported busy" {
  var batcher = new_batcher(margin: 2ms)
  expect batcher.decide(at(0s), [item(1, 10, 50ms)]).next_decision == at(38ms)

  harmless = batcher.decide_with_reports(at(10ms), [:busy(0, at(38ms))])
  expect harmless.next_decision == at(38ms) and planned(batcher) == [(0, [1], 40ms)]

  decision = batcher.decide_with_reports(at(11ms), [:busy(0, at(39ms))])
  expect reasons(decision.rejections) == [(1, :no_room)] and decision.next_decision is none
}

test "an end only undoes the reports that came before it, even if it's repeated" {
  var batcher = new_batcher()
  _ = batcher.decide(at(0s), [long_item()])
  var other = copy batcher

  (busy, arrivals) = (Report.busy(0, at(90ms)), [item(1, 10, 30ms)])
  expect numbered(batcher.decide_with_reports(at(20ms), [busy, :ended(1)], arrivals)).size == 1

  decision = other.decide_with_reports(at(20ms), [:ended(1), busy, :ended(1)], arrivals)
  expect reasons(decision.rejections) == [(1, :no_room)] and decision.ignored == [:ended(1)]
}

test "a report on a worker that doesn't exist changes nothing" {
  var batcher = new_batcher(workers: 2)
  number = each(Int.min_value(), -1, 2, Int.max_value())
  reports: List<Report> = [:busy(number, at(1h)), :down(number), :up(number), :down(number)]
  decision = batcher.decide_with_reports(at(0s), reports, [long_item(), item(1, 10, 10ms)])
  expect decision.ignored == reports and numbered(decision).size == 2
}

test "a batch leaves a worker that's down, and none waits there until it's up" {
  var batcher = new_batcher(workers: 2)
  _ = batcher.decide(at(0s), [item(1, 10, 100ms)])
  expect planned(batcher) == [(0, [1], 90ms)]
  expect reasons(batcher.decide_with_reports(at(10ms), [:down(0)]).rejections) == []
  expect planned(batcher) == [(1, [1], 90ms)]
  expect batcher.decide(at(20ms), [item(2, 100, 95ms)]).next_decision == at(50ms)

  var other = copy batcher
  expect numbered(batcher.decide_with_reports(at(50ms), [])) == [(1, 1, [2])]
  expect numbered(other.decide_with_reports(at(50ms), [:up(0)])) == []
  expect planned(other) == [(0, [2], 55ms), (1, [1], 90ms)]
}

test "a worker that's down loses its waiting items, and stays busy for as long as it was" {
  var batcher = new_batcher()
  _ = batcher.decide(at(0s), [long_item(), item(1, 10, 500ms)])
  expect reasons(batcher.decide_with_reports(at(5ms), [:down(0), :up(0)]).rejections) == []
  expect planned(batcher) == [(0, [1], 490ms)]

  down = batcher.decide_with_reports(at(10ms), [:down(0)])
  expect reasons(down.rejections) == [(1, :no_room)]
    and numbered(down) == []
    and down.next_decision is none

  var other = copy batcher
  arrivals = [item(2, 10, 45ms), item(3, 10, 55ms)]
  expect reasons(batcher.decide_with_reports(at(15ms), [:up(0)], arrivals).rejections)
    == [(2, :no_room), (3, :crowded)]

  ended = other.decide_with_reports(at(15ms), [:ended(1)], arrivals)
  expect reasons(ended.rejections) == [(2, :no_room), (3, :no_room)] and ended.ignored == []
}

test "a worker that's down isn't idle" {
  var batcher = new_batcher(workers: 2)
  first = batcher.decide_with_reports(at(0s), [:down(1)], [long_item(), item(1, 10, 45ms)])
  expect numbered(first) == [(1, 0, [0])] and reasons(first.rejections) == [(1, :no_room)]
  expect reasons(batcher.decide_with_reports(at(5ms), [], [item(2, 10, 55ms)]).rejections)
    == [(2, :crowded)]
  expect numbered(batcher.decide_with_reports(at(6ms), [:up(1)], [item(3, 10, 16ms)]))
    == [(2, 1, [3])]
}

test "while every worker is down, an item that could finish alone has no room" {
  var batcher = new_batcher(workers: 2)
  patient = Item { value: 3, length: 10, deadline: MonotonicTime.distant_future() }
  arrivals = [item(1, 10, 9ms), item(2, 101, 1s), patient]
  decision = batcher.decide_with_reports(at(0s), [:down(0), :down(1)], arrivals)
  expect reasons(decision.rejections) == [(1, :too_late), (2, :too_long), (3, :no_room)]
}

test "an outage of every worker doesn't start crowding" {
  var batcher = new_batcher()
  _ = batcher.decide(at(0s), [item(1, 10, 24h)])
  expect reasons(batcher.decide_with_reports(at(1ms), [:down(0)]).rejections) == [(1, :no_room)]
  _ = batcher.decide_with_reports(at(2ms), [:up(0)])
  expect batcher.decide(at(1000ms), [item(2, 100, 1500ms)]).rejections == []

  decision = batcher.decide(at(1000ms), [item(3, 10, 1012ms)])
  expect decision.rejections == [] and decision.next_decision == at(1002ms)
}

test "crowding runs on through an outage of every worker, but no longer for it" {
  var batcher = new_batcher()
  first = batcher.decide_with_reports(at(0s), [], [item(1, 100, 40ms), item(2, 10, 20ms)])
  expect reasons(first.rejections) == [(1, :no_room)]
  expect reasons(batcher.decide_with_reports(at(2ms), [:down(0)]).rejections) == [(2, :no_room)]
  expect reasons(batcher.decide_with_reports(at(3ms), [], [item(3, 10, 5s)]).rejections)
    == [(3, :no_room)]
  expect reasons(batcher.decide_with_reports(at(4ms), [:up(0)], [item(4, 100, 500ms)]).rejections)
    == []
  expect reasons(batcher.decide_with_reports(at(39ms), [], [item(5, 10, 51ms)]).rejections)
    == [(5, :crowded)]

  decision = batcher.decide(at(40ms), [item(6, 10, 52ms)])
  expect decision.rejections == [] and decision.next_decision == at(42ms)
}

test "down and up may be repeated, and the last one stands" {
  var batcher = new_batcher()
  reports: List<Report> = [:up(0), :down(0), :down(0), :up(0)]
  decision = batcher.decide_with_reports(at(0s), reports, [long_item()])
  expect decision.ignored == [] and numbered(decision) == [(1, 0, [0])]
}

test "the items of a down worker and of a late call take turns as one group, before arrivals" {
  var batcher = new_batcher(workers: 2)
  _ = batcher.decide(at(0s), [item(1, 10, 105ms), item(5, 10, 69ms)])
  _ = batcher.decide(at(0s), [item(2, 100, 100ms), item(3, 100, 101ms)])
  expect planned(batcher) == [(0, [5, 1], 57ms), (1, [2, 3], 50ms)]

  decision = batcher.decide_with_reports(at(60ms), [:down(0)], [item(4, 10, 70ms)])
  expect numbered(decision) == [(1, 1, [2])]
  expect reasons(decision.rejections)
    == [(5, :too_late), (3, :no_room), (1, :no_room), (4, :no_room)]
}

test "a down worker's batch moves before the items of a late call take their turns" {
  var batcher = new_batcher(workers: 2)
  _ = batcher.decide(at(0s), [item(1, 10, 105ms)])
  _ = batcher.decide(at(0s), [item(2, 100, 100ms), item(3, 100, 101ms)])
  expect planned(batcher) == [(0, [1], 95ms), (1, [2, 3], 50ms)]

  decision = batcher.decide_with_reports(at(60ms), [:down(0)])
  expect reasons(decision.rejections) == [(2, :no_room), (3, :no_room)]
  expect planned(batcher) == [(1, [1], 95ms)]
}

// Returns a batcher whose worker 0 has a batch that's over the padding limit until it's complete.
fn mixed_batch() -> Batcher<Int> {
  var batcher = new_batcher(workers: 2)
  _ = batcher.decide(at(0s), [item(1, 100, 200ms), item(2, 100, 200ms)])
  _ = batcher.decide(at(1ms), [item(3, 50, 199ms)])
  expect planned(batcher) == [(0, [1, 2, 3], 129ms)]
  batcher
}

test "a batch moves whole from a worker that's down or busy" {
  var batcher = mixed_batch()
  report = each(Report.down(0), Report.busy(0, at(130ms)))
  expect reasons(batcher.decide_with_reports(at(125ms), [report]).rejections) == []
  expect numbered(batcher.decide_with_reports(at(129ms), [])) == [(1, 1, [1, 2, 3])]
}

test "a batch moves whole from a worker that has hung" {
  var batcher = new_batcher(workers: 2, allowance: 5ms)
  _ = batcher.decide(at(0s), [item(0, 10, 10ms)])
  _ = batcher.decide(at(100ms), [item(1, 100, 300ms), item(2, 100, 300ms)])
  _ = batcher.decide(at(101ms), [item(3, 50, 299ms)])
  expect planned(batcher) == [(0, [1, 2, 3], 229ms)]

  decision = batcher.decide_with_reports(at(229ms), [])
  expect numbered(decision) == [(2, 1, [1, 2, 3])] and reasons(decision.rejections) == []
  expect decision.dispatches[0].1.finishes_at == at(299ms)
}

test "the items of a batch that fits nowhere whole take turns" {
  var batcher = mixed_batch()
  expect reasons(batcher.decide_with_reports(at(125ms), [:down(0), :busy(1, at(140ms))]).rejections)
    == [(1, :no_room), (2, :no_room)]
  expect numbered(batcher.decide_with_reports(at(159ms), [])) == [(1, 1, [3])]
}

test "of two stranded batches that can't both move, the more urgent does, or else the first" {
  (due, refused, moved, start) = each((99ms, 1, 2, 59ms), (100ms, 2, 1, 60ms))
  var batcher = new_batcher(workers: 3)
  _ = batcher.decide(at(0s), [item(1, 100, 100ms)])
  _ = batcher.decide(at(0s), [item(2, 50, due)])
  expect planned(batcher) == [(0, [1], 60ms), (1, [2], due - 40ms)]

  decision = batcher.decide_with_reports(at(50ms), [:down(0), :down(1)])
  expect reasons(decision.rejections) == [(refused, :no_room)]
  expect decision.next_decision == at(start)
  expect numbered(batcher.decide_with_reports(at(start), [])) == [(1, 2, [moved])]
}

test "a stranded batch may go back to its own worker" {
  var batcher = new_batcher()
  expect batcher.decide(at(0s), [item(1, 10, 100ms), item(2, 100, 101ms)]).next_decision == at(51ms)

  decision = batcher.decide_with_reports(at(10ms), [:busy(0, at(70ms))])
  expect reasons(decision.rejections) == [(2, :no_room)] and decision.next_decision == at(90ms)
  expect numbered(batcher.decide_with_reports(at(90ms), [])) == [(1, 0, [1])]
}

// Returns a batcher that's running the long item, with one item planned for 40 ms and one for 110.
fn back_to_back(workers: WorkerCount) -> Batcher<Int> {
  var batcher = new_batcher(workers, allowance: 5ms)
  decision = batcher.decide(at(0s), [long_item(), item(1, 10, 50ms), item(2, 100, 150ms)])
  expect decision.dispatches.size == 1 and decision.next_decision == at(40ms)
  batcher
}

test "a worker that overruns is given nothing more, and asks for no extra calls" {
  var batcher = back_to_back(workers: 1)
  first = batcher.decide_with_reports(at(40ms), [])
  expect reasons(first.rejections) == [(1, :no_room)] and numbered(first) == []
  expect first.next_decision == at(110ms)

  second = batcher.decide_with_reports(at(110ms), [])
  expect reasons(second.rejections) == [(2, :no_room)] and numbered(second) == []
  expect second.next_decision is none
}

test "an end that's reported in the same call is no overrun" {
  var batcher = back_to_back(workers: 1)
  expect numbered(batcher.decide_with_reports(at(40ms), [:ended(1)])) == [(2, 0, [1])]
}

test "a batch that was waiting for a worker that overruns goes to another" {
  var batcher = back_to_back(workers: 2)
  expect numbered(batcher.decide_with_reports(at(40ms), [])) == [(2, 1, [1])]
}

test "the allowance counts from now, and only once the worker's time is up" {
  var batcher = new_batcher(allowance: 5ms)
  _ = batcher.decide(at(0s), [long_item()])
  expect batcher.decide(at(39ms), [item(1, 10, 50ms)]).rejections == []

  // The second of these calls finds it still busy from the first.
  expect batcher.decide(at(60ms)).rejections.size == 1
  expect batcher.decide(at(64ms), [item(2, 10, 75ms)]).rejections == []
  expect batcher.decide(at(65ms)).rejections.size == 1
}

test "an item waits for a hung worker until its last moment, and then needs room elsewhere" {
  var batcher = new_batcher(workers: 2, allowance: 5ms)
  _ = batcher.decide(at(0s), [long_item()])
  _ = batcher.decide(at(50ms), [item(1, 100, 200ms)])
  expect planned(batcher) == [(0, [1], 160ms)]

  var other = copy batcher
  expect numbered(other.decide_with_reports(at(160ms), [])) == [(2, 1, [1])]

  expect numbered(batcher.decide_with_reports(at(121ms), [], [item(2, 100, 161ms)]))
    == [(2, 1, [2])]
  expect reasons(batcher.decide_with_reports(at(160ms), []).rejections) == [(1, :no_room)]
}

test "a worker that comes back up still needs its last batch reported ended" {
  var batcher = new_batcher(allowance: 5ms)
  _ = batcher.decide(at(0s), [long_item()])
  _ = batcher.decide_with_reports(at(10ms), [:down(0)])
  expect reasons(batcher.decide_with_reports(at(1s), [:up(0)], [item(1, 10, 1010ms)]).rejections)
    == [(1, :no_room)]
  expect numbered(batcher.decide_with_reports(at(1s), [:ended(1)], [item(2, 10, 1010ms)]))
    == [(2, 0, [2])]
}

test "a caller can report even if its items can't be copied" {
  settings = Settings { times: sample_times(), workers: 1, max_padding_percent: 20, margin: 0s }
  var batcher = Batcher<Ticket>.new(settings)
  arrival = Item { value: Ticket { seat: 7 }, length: 10, deadline: at(10ms) }
  decision = batcher.decide_with_reports(at(0s), [:up(0)], [arrival])
  expect decision.dispatches[0].1.items[0].value.seat == 7
}

expect Allowance.of(0s) is none and Allowance.of(1us) is not none
