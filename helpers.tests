// What the tests of every module share. An item's value is a number that stands for it.
import ./batcher {
  Allowance, Batcher, Decision, Item, Margin, Percent, Reason, Rejection, Row, Settings, TimeTable,
  WorkerCount,
}

// A value that can't be copied.
pub unique type Ticket { pub seat: Int }

// Tests count time from the very start of the clock, where a subtraction would be clamped.
pub fn at(offset: Duration) -> MonotonicTime { MonotonicTime.distant_past() + offset }

pub fn item(value: Int, length: Size, due: Duration) -> Item<Int> {
  Item { value, length, deadline: at(due) }
}

// If this arrives at 0, it's dispatch 1, on worker 0, until 40 ms.
pub fn long_item() -> Item<Int> { item(0, 100, 40ms) }

pub fn sample_times() -> TimeTable {
  TimeTable(
    [10, 100],
    [
      Row { size: 1, times: [10ms, 40ms] },
      Row { size: 2, times: [12ms, 50ms] },
      Row { size: 4, times: [16ms, 70ms] },
    ],
  ) catch e {
    panic("the sample table is well formed")
  }
}

pub fn new_batcher(
  workers: WorkerCount = 1,
  padding: Percent = 20,
  margin: Margin = 0s,
  allowance: Allowance? = none,
  times: TimeTable = sample_times(),
) -> Batcher<Int> {
  Batcher<Int>.new(Settings {
    times,
    workers,
    max_padding_percent: padding,
    margin,
    overrun_allowance: allowance,
  })
}

pub fn values(items: [Item<Int>]) -> List<Int> { items.map(each => each.value) }

// Returns each dispatch's items.
pub fn started(decision: Decision<Int>) -> List<List<Int>> {
  decision.dispatches.map(dispatch => values(dispatch.items))
}

// Returns each rejection's item and reason.
pub fn reasons(rejections: [Rejection<Int>]) -> List<(Int, Reason)> {
  rejections.map(rejection => (rejection.item.value, rejection.reason))
}

// Returns each waiting batch's worker, items and last moment.
pub fn planned(batcher: Batcher<Int>) -> List<(Int, List<Int>, Duration)> {
  batcher.plan().map(batch => (Int(batch.worker), values(batch.items), batch.latest_start - at(0s)))
}
