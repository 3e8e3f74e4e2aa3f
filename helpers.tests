import ./batch { Item }
import ./time_table { Row, TimeTable }

// Tests count time from the very start of the clock, where a subtraction would be clamped.
pub fn at(offset: Duration) -> MonotonicTime { MonotonicTime.distant_past() + offset }

pub fn item(value: Int, length: Size, due: Duration) -> Item<Int> {
  Item { value, length, deadline: at(due) }
}

pub fn sample_times() -> TimeTable {
  TimeTable(
    [10, 100],
    [
      Row { size: 1, times: [10ms, 40ms] },
      Row { size: 2, times: [12ms, 50ms] },
      Row { size: 4, times: [16ms, 70ms] },
    ],
  ) catch e {
    panic("the sample table is well formed")
  }
}
