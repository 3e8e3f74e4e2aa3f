// How long a batch takes, by its size and the length that its items are padded to.

// The times for a batch of up to `size` items, one for each of the table's lengths. A row may stop
// early, where that many longer items wouldn't fit on a worker.
pub data Row { size: Int, times: List<Duration> }

// A row is named by its batch size.
pub type TableError =
  | empty
  | length_out_of_order(Int)
  | size_out_of_order(Int)
  | wrong_number_of_times(Int)
  | time_not_positive(Int)

TableError is Shown {
  fn text(self) -> Text {
    match self {
      :empty => "the time table needs at least one length and one row"
      :length_out_of_order(length) => "lengths have to be positive and rising, and {length} isn't"
      :size_out_of_order(size) => "batch sizes have to be positive and rising, and {size} isn't"
      :wrong_number_of_times(size) =>
        "the row for size {size} has no times, or more than there are lengths"
      :time_not_positive(size) => "the row for size {size} has a time that isn't positive"
    }
  }
}

pub type TimeTable { lengths: List<Int>, rows: List<Row> }
  claim @rows.size > 0 and @rows[0].size >= 1
  claim every j in 0..@lengths.size {
    every i in 0..j { @lengths[i] < @lengths[j] }
  }
  claim every j in 0..@rows.size {
    every i in 0..j { @rows[i].size < @rows[j].size }
  }
  claim every row in @rows {
    row.times.size <= @lengths.size and every time in row.times { time > 0s }
  }

spec fn is_well_formed(lengths: [Int], rows: [Row]) -> Bool {
  rises_from_one(lengths) and rises_from_one(rows.map(row => row.size)) and every row in rows {
    1 <= row.times.size <= lengths.size and every time in row.times { time > 0s }
  }
}

spec fn rises_from_one(numbers: [Int]) -> Bool {
  numbers.size > 0
    and numbers[0] >= 1
    and every at in 1..numbers.size { numbers[at - 1] < numbers[at] }
}

// Measured times are noisy, so they needn't rise with size or length. They're taken as given.
pub fn TimeTable.new(take lengths: List<Int>, take rows: List<Row>) -> TimeTable fails TableError {
  claim if succeeds { result.lengths == old lengths and result.rows == old rows }
  claim succeeds == is_well_formed(old lengths, old rows)
  claim never panics

  if lengths.is_empty() or rows.is_empty() { fail :empty }

  for at, length in lengths {
    previous = if at == 0 { 0 } else { lengths[at - 1] }
    if length <= previous { fail :length_out_of_order(length) }
  }

  for at, row in rows {
    previous = if at == 0 { 0 } else { rows[at - 1].size }
    if row.size <= previous { fail :size_out_of_order(row.size) }
    if not (1 <= row.times.size <= lengths.size) { fail :wrong_number_of_times(row.size) }
    if row.times.any(time => time <= 0s) { fail :time_not_positive(row.size) }
  }

  TimeTable { lengths, rows }
}

// Returns the time for `size` items that are padded to `length`, or none if the table doesn't go
// that far. Both are rounded up to the next that's listed, since a time between two entries would
// be a guess.
pub fn TimeTable.time(self, size: Int, length: Int) -> Duration? {
  claim if result is some(time) { time > 0s }
  claim if @rows.find_where(row => row.size >= size) is some(row)
      and @lengths.find_where(listed => listed >= length) is some(column) {
    result == @rows[row].times.get(column)
  } else {
    result is none
  }

  row = try @rows.get(@rows.partition_point(each => each.size < size))
  try row.times.get(@lengths.partition_point(each => each < length))
}

// Returns the size of a full batch of this length, or 0 if even one item is too long. A batch grows
// one item at a time, so it can't get past a row that stops early.
pub fn TimeTable.full_size(self, length: Int) -> Int {
  claim 0 <= result <= @largest_size()
  claim every size in 1..=result { @time(size, length) is not none }
  claim result == @largest_size() or @time(result + 1, length) is none

  column = @lengths.partition_point(each => each < length)
  reached = @rows.find_where(row => row.times.size <= column) else @rows.size
  if reached == 0 { 0 } else { @rows[reached - 1].size }
}

pub fn TimeTable.largest_size(self) -> Int {
  claim every size: Int {
    every length: Int {
      if size > result { @time(size, length) is none }
    }
  }

  @rows[@rows.size - 1].size
}
