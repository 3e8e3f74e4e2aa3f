// Times single calls on many workers, and on long plans by noisy tables. Each is allowed many times
// what it should take, so that a busy machine doesn't change the answer.
import batcher { Batcher, Item, Report, Row, Settings, TimeTable, WorkerCount }

fn at(offset: Duration) -> MonotonicTime { MonotonicTime.distant_past() + offset }

fn item(value: Int, due: Duration) -> Item<Int> { Item { value, length: 10, deadline: at(due) } }

fn new_batcher(workers: WorkerCount, take rows: List<Row>) -> Batcher<Int> {
  times = TimeTable.new([32], rows)
  Batcher<Int>.new(Settings { times, workers, max_padding_percent: 20, margin: 0s })
}

// Prints how long it has been since `began`, and says whether that's within the limit.
fn is_quick(name: Str, began: MonotonicTime, limit: Duration) -> Bool {
  time = Clock.monotonic() - began
  Console.print("{name}: {time}, of {limit}")
  time <= limit
}

// Two thirds of 2,400 workers come due together, after the last third have gained room.
fn decides_after_gain(is_by_report: Bool) -> Bool {
  var batches = new_batcher(2400, [Row { size: 1, times: [100ms] }])
  later = if is_by_report { 2400 } else { 4000 }
  items = List.filled_by(800 + later, value => item(value, if value < 800 { 1s } else { 1100ms }))
  if is_by_report {
    _ = batches.decide_with_reports(at(0s), List.filled_by(800, n => Report.down(1600 + n)), items)
    _ = batches.decide_with_reports(at(1ms), List.filled_by(800, n => Report.up(1600 + n)))
  } else {
    _ = batches.decide(at(0s), items)
    last_third = batches.plan().filter(each => each.worker >= 1600)
    picked = Set.of(last_third.map(each => each.items[0].value))
    _ = batches.cancel(at(1ms), value => picked.has(value))
  }

  began = Clock.monotonic()
  decision = batches.decide(at(900ms))
  if decision.dispatches.size != 800 or decision.rejections != [] {
    panic("800 batches are dispatched, and nothing is rejected")
  }

  is_quick("decide after a {if is_by_report { "report" } else { "cancel" }}", began, 500ms)
}

// One item leaves each pair of a full plan. The other is due later, but takes longer by itself.
fn cancels_half_of_pairs(pairs: Int, alone: Duration, later_by: Duration) -> Bool {
  var batches = new_batcher(1, [Row { size: 1, times: [alone] }, Row { size: 2, times: [10ms] }])
  for i in 1..=pairs {
    due = 10ms * i + 1ms
    _ = batches.decide(at(0s), [item(2 * i, due), item(2 * i + 1, due + later_by)])
  }

  began = Clock.monotonic()
  answer = batches.cancel(at(0s), value => value % 2 == 0)
  if answer.cancelled.size != pairs { panic("every picked item is handed back") }
  is_quick("cancel from {pairs} pairs", began, 1s)
}

fn main() -> u8 {
  results = [
    decides_after_gain(is_by_report: true),
    decides_after_gain(is_by_report: false),
    cancels_half_of_pairs(4000, alone: 10.1ms, later_by: 400ms),
    cancels_half_of_pairs(2000, alone: 10.01ms, later_by: 20ms),
    cancels_half_of_pairs(20_000, alone: 10.001ms, later_by: 20ms),
  ]

  if results.has(false) { 1 } else { 0 }
}
