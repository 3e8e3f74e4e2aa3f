fn sample() -> TimeTable {
  TimeTable(
    [16, 64],
    [
      Row { size: 1, times: [10ms, 20ms] },
      Row { size: 4, times: [16ms, 50ms] },
      Row { size: 8, times: [24ms] },
    ],
  )
}

test "a listed size and length have their own time" {
  expect sample().time(1, 16) == 10ms
  expect sample().time(4, 64) == 50ms
  expect sample().time(8, 16) == 24ms
}

test "other sizes and lengths are rounded up" {
  expect sample().time(1, 0) == 10ms
  expect sample().time(1, 17) == 20ms
  expect sample().time(2, 16) == 16ms
}

test "there's no time beyond the table, or beyond the end of a short row" {
  expect sample().time(9, 1) is none
  expect sample().time(1, 65) is none
  expect sample().time(5, 17) is none
}

test "a full batch is as large as its length can grow" {
  expect [0, 16, 17, 64, 65].map(length => sample().full_size(length)) == [8, 8, 4, 4, 0]
}

test "a full batch stops at a short row, even if a later row is longer" {
  (short, long) = (Row { size: 4, times: [2ms] }, Row { size: 2, times: [1ms, 3ms] })
  gapped = TimeTable([16, 64], [long, short, Row { ..long, size: 8 }])
  expect gapped.full_size(16) == 8 and gapped.full_size(64) == 2
  expect TimeTable([16, 64], [short, Row { ..long, size: 8 }]).full_size(64) == 0
}

test "a noisy table is taken as given" {
  noisy = TimeTable([8], [Row { size: 1, times: [5ms] }, Row { size: 2, times: [4ms] }])
  expect noisy.time(1, 8) == 5ms and noisy.time(2, 8) == 4ms
}

test "a malformed table is refused" {
  row = Row { size: 2, times: [1ms] }
  expect TimeTable([], [row]) fails :empty
  expect TimeTable([8], []) fails :empty
  expect TimeTable([0], [row]) fails :length_out_of_order(0)
  expect TimeTable([8, 8], [row]) fails :length_out_of_order(8)
  expect TimeTable([8, 5], [row]) fails :length_out_of_order(5)
  expect TimeTable([8], [row, Row { ..row, size: 1 }]) fails :size_out_of_order(1)
  expect TimeTable([8], [row, row]) fails :size_out_of_order(2)
  expect TimeTable([8], [Row { ..row, size: 0 }]) fails :size_out_of_order(0)
  expect TimeTable([8], [Row { ..row, times: [] }]) fails :wrong_number_of_times(2)
  expect TimeTable([8], [Row { ..row, times: [1ms, 2ms] }]) fails :wrong_number_of_times(2)
  expect TimeTable([8], [Row { ..row, times: [0s] }]) fails :time_not_positive(2)
}

expect "{TableError.size_out_of_order(2)}"
  == "batch sizes have to be positive and rising, and 2 isn't"
