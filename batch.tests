import ./helpers { at, item, sample_times }
import ./time_table { Row }

fn batch_of(first: Item<Int>, others: [Item<Int>], times: TimeTable) -> Batch<Int> {
  var batch = Batch.new(first, job_alone(first, times) else panic("it's in the table"))
  for other in others {
    batch.add(other, batch.job_with(other, times, 100) else panic("it's in the table"))
  }

  batch
}

test "a batch takes the time of its longest item, and has the earliest deadline" {
  batch = batch_of(item(1, 8, 90ms), [item(2, 11, 80ms), item(3, 9, 99ms)], sample_times())
  expect batch.padded_length == 11
  expect batch.job == Job { duration: 70ms, deadline: at(80ms) }
  expect batch.into_items().map(each => each.value) == [1, 2, 3]
}

test "padding may reach its share, but not pass it" {
  times = sample_times()
  batch = batch_of(item(1, 50, 1s), [], times)
  expect batch.job_with(item(2, 25, 1s), times, 25) is not none
  expect batch.job_with(item(2, 24, 1s), times, 25) is none
  expect batch.job_with(item(2, 100, 1s), times, 25) is not none
  expect batch.job_with(item(2, 100, 1s), times, 24) is none
  expect batch.job_with(item(2, 50, 1s), times, 0) is not none
}

test "a longer item adds padding to every item that's already there" {
  batch = batch_of(item(1, 8, 1s), [item(2, 6, 1s)], sample_times())
  expect batch.added_padding(5) == 3
  expect batch.added_padding(11) == 6
}

test "nothing goes beyond the table" {
  times = sample_times()
  one = item(1, 10, 1s)
  expect job_alone(item(1, 101, 1s), times) is none
  expect batch_of(one, [one, one, one], times).job_with(one, times, 100) is none
}

test "the largest lengths don't overflow" {
  times = TimeTable([1 << 56], [Row { size: 1000, times: [1ms] }])
  long = item(1, 1 << 56, 1s)
  batch = batch_of(long, List.filled(998, long), times)
  expect batch.job_with(item(2, 0, 1s), times, 1) is not none
  expect batch.job_with(item(2, 0, 1s), times, 0) is none
}

test "what's left after a cut has its own length, time and deadline, and keeps its order" {
  times = sample_times()
  batch = batch_of(item(1, 8, 99ms), [item(2, 11, 80ms), item(3, 9, 90ms)], times)
  cut = batch.cut([false, true, false], times, 20) else panic("the rest can be a batch")
  (gone, rest) = batch.split(cut, proof_only(times), proof_only(20))
  expect gone == [item(2, 11, 80ms)]
  expect rest == batch_of(item(1, 8, 99ms), [item(3, 9, 90ms)], times)
  expect rest?.job == Job { duration: 12ms, deadline: at(90ms) }
}

test "a cut can take every item" {
  times = sample_times()
  batch = batch_of(item(1, 8, 1s), [item(2, 9, 1s)], times)
  cut = batch.cut([true, true], times, 0) else panic("nothing is left")
  (gone, rest) = batch.split(cut, proof_only(times), proof_only(0))
  expect gone.map(each => each.value) == [1, 2] and rest is none
}

test "there's no cut that leaves too much padding" {
  times = sample_times()
  batch = batch_of(item(1, 100, 1s), [item(2, 100, 1s), item(3, 50, 1s)], times)
  expect batch.cut([true, false, false], times, 25) is not none
  expect batch.cut([true, false, false], times, 24) is none
  expect batch.cut([true, true, false], times, 0) is not none
}

test "there's no cut that leaves a batch which the table has no time for" {
  rows: List<Row> = [
    Row { size: 1, times: [1ms, 2ms] },
    Row { size: 2, times: [3ms] },
    Row { size: 3, times: [4ms, 5ms] },
  ]

  times = TimeTable([10, 11], rows)
  batch = batch_of(item(1, 10, 1s), [item(2, 10, 1s), item(3, 11, 1s)], times)
  expect batch.cut([true, false, false], times, 100) is none
  expect batch.cut([false, false, true], times, 100) is not none
}
