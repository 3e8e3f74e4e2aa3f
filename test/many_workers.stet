// Times the call in which most of many workers come due, just after others have gained room.
import batcher { Batcher, Item, Report, Row, Settings, TimeTable }
import random
import ./timing { at, best_time, is_quick, scales_well }

const few_workers = 120
const allowed_ratio = 200

// A worker has two batches, and the first has to start at 900 ms, unless it's then emptied by a
// cancel, or was down when the items arrived.
table Role | first_due: Duration {
  pressed  | 1000ms  // Its first batch can't wait anywhere.
  hurried  | 1050ms  // Its first batch could wait on an empty worker.
  patient  | 1100ms  // So could this one's, and for longer.
  emptied  | 1100ms
  back_up  | 1100ms
}

fn new_batcher<T: Owned>(workers: Int) -> Batcher<T> {
  times = TimeTable.new([32], [Row { size: 1, times: [100ms] }])
  Batcher<T>.new(Settings { times, workers, max_padding_percent: 20, margin: 0s })
}

// Returns a batcher whose workers have these roles, in equal runs. An item's value says whether
// it's to be cancelled.
fn booked(roles: [Role], workers: Int) -> Batcher<Bool> {
  var batches = new_batcher<Bool>(workers)
  role_of = List.filled_by(workers, number => roles[number * roles.size / workers])
  _ = batches.decide_with_reports(at(0s), List.filled_by(workers, number => Report.down(number)))

  // Each comes up when the others are full, so that it gets just its own items.
  for number, role in role_of {
    if role == :back_up { continue }
    items = [role.first_due, 1100ms].map(due => Item {
      value: role == :emptied,
      length: 10,
      deadline: at(due),
    })

    decision = batches.decide_with_reports(at(850ms), [:up(number)], items)
    if decision.rejections != [] { panic("a worker has room for its own items") }
  }

  _ = batches.cancel(at(850ms), is_picked => is_picked)
  _ = batches.decide_with_reports(at(850ms), List.filled_by(workers, number => Report.up(number)))
  batches
}

// Times drawn layouts on some workers, and on 8 times as many. Each worker may be asked about each
// due batch, which takes 64 times as long. Asking them all again after every move would take 512
// times as long.
fn drawn_layouts_scale() -> Bool {
  var all_scale = true, rng = random.new(1)
  for _ in 0..12 {
    var roles =
      copy Role.all + List.filled_by(rng.below(4), _ => Role.all[rng.below(Role.all.size)])
    rng.shuffle(edit roles)
    times = [few_workers, 8 * few_workers].map(workers => {
      best_time(booked(roles, workers), tries: 5, tried => { _ = tried.decide(at(900ms)) })
    })

    if not scales_well("{roles}", times[0], times[1], allowed_ratio) { all_scale = false }
  }

  all_scale
}

// Two thirds of 2,400 workers come due together, after the last third have gained room. The limit
// is many times what that should take, so one try is enough.
fn decides_after_gain(is_by_report: Bool) -> Bool {
  var batches = new_batcher<Int>(2400)
  later = if is_by_report { 2400 } else { 4000 }
  items = List.filled_by(800 + later, value => Item {
    value,
    length: 10,
    deadline: at(if value < 800 { 1s } else { 1100ms }),
  })

  if is_by_report {
    _ = batches.decide_with_reports(at(0s), List.filled_by(800, n => Report.down(1600 + n)), items)
    _ = batches.decide_with_reports(at(1ms), List.filled_by(800, n => Report.up(1600 + n)))
  } else {
    _ = batches.decide(at(0s), items)
    last_third = batches.plan().filter(each => each.worker >= 1600)
    picked = Set.of(last_third.map(each => each.items[0].value))
    _ = batches.cancel(at(1ms), value => picked.has(value))
  }

  time = best_time(batches, tries: 1, tried => {
    decision = tried.decide(at(900ms))
    if decision.dispatches.size != 800 or decision.rejections != [] {
      panic("800 batches are dispatched, and nothing is rejected")
    }
  })

  is_quick("decide after a {if is_by_report { "report" } else { "cancel" }}", time, 500ms)
}

fn main() -> u8 {
  results = [
    drawn_layouts_scale(),
    decides_after_gain(is_by_report: true),
    decides_after_gain(is_by_report: false),
  ]

  if results.has(false) { 1 } else { 0 }
}
