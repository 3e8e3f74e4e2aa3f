// What reports do, as a caller sees it.
import ../batcher { Batcher, Item, Margin, NumberedDecision, Reason, Settings, WorkerCount }
import ../helpers { at, item, sample_times }

fn new_batcher(workers: WorkerCount = 1, margin: Margin = 0s) -> Batcher<Int> {
  Batcher<Int>.new(Settings { times: sample_times(), workers, max_padding_percent: 20, margin })
}

// If this arrives at 0, it's dispatch 1, on worker 0, until 40 ms.
fn long_item() -> Item<Int> { item(0, 100, 40ms) }

// Returns each dispatch's number, worker and items.
fn started(decision: NumberedDecision<Int>) -> List<(Int, Int, List<Int>)> {
  decision.dispatches.map(((number, dispatch)) => {
    (number, Int(dispatch.worker), dispatch.items.map(each => each.value))
  })
}

fn rejected(decision: NumberedDecision<Int>) -> List<(Int, Reason)> {
  decision.rejections.map(rejection => (rejection.item.value, rejection.reason))
}

test "dispatches are numbered across all workers, and those from `decide` count too" {
  var batcher = new_batcher(workers: 2)
  expect started(batcher.decide_with_reports(at(0s), [], [long_item(), item(1, 10, 10ms)]))
    == [(1, 0, [1]), (2, 1, [0])]
  expect batcher.decide(at(10ms), [item(2, 10, 20ms)]).dispatches.size == 1
  expect started(batcher.decide_with_reports(at(20ms), [], [item(3, 10, 30ms)])) == [(4, 0, [3])]
}

test "an early end is room at once, but batches still wait until their last moments" {
  var batcher = new_batcher()
  _ = batcher.decide(at(0s), [long_item()])
  var untold = copy batcher

  arrivals = [item(1, 10, 30ms), item(2, 100, 200ms)]
  decision = batcher.decide_with_reports(at(20ms), [:ended(1)], arrivals)
  expect started(decision) == [(2, 0, [1])] and decision.next_decision == at(160ms)
  expect rejected(decision) == [] and decision.ignored == []
  expect rejected(untold.decide_with_reports(at(20ms), [], arrivals)) == [(1, :no_room)]
}

test "an end only counts for a worker's latest dispatch, and only once" {
  var batcher = new_batcher()
  _ = batcher.decide(at(0s), [long_item(), item(1, 10, 50ms)])
  expect started(batcher.decide_with_reports(at(40ms), [])) == [(2, 0, [1])]

  stale = batcher.decide_with_reports(at(42ms), [:ended(1), :ended(7)], [item(2, 10, 55ms)])
  expect stale.ignored == [:ended(1), :ended(7)] and rejected(stale) == [(2, :no_room)]

  repeated = batcher.decide_with_reports(at(44ms), [:ended(2), :ended(2)], [item(3, 10, 54ms)])
  expect repeated.ignored == [:ended(2)] and started(repeated) == [(3, 0, [3])]
}

test "an end is ignored if its batch hasn't started, even if it starts in that call" {
  var batcher = new_batcher()
  decision = batcher.decide_with_reports(at(0s), [:ended(0), :ended(1)], [long_item()])
  expect decision.ignored == [:ended(0), :ended(1)] and started(decision) == [(1, 0, [0])]
  expect batcher.decide_with_reports(at(1s), [:ended(1)]).ignored == []
}

test "a worker that an end has freed stays free if the clock goes back" {
  var batcher = new_batcher()
  _ = batcher.decide(at(0s), [long_item()])
  _ = batcher.decide_with_reports(at(20ms), [:ended(1)])
  expect started(batcher.decide_with_reports(at(15ms), [], [item(1, 10, 25ms)])) == [(2, 0, [1])]
}
