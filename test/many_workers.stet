// Times the call in which most workers come due, on some workers and on 8 times as many. Each
// worker may be asked about each due batch, which takes 64 times as long. Asking them all again
// after every move would take 512 times as long.
import batcher { Batcher, Item, Report, Row, Settings, TimeTable }
import random

const few_workers = 120
const allowed_ratio = 200

// A worker has two batches, and the first has to start at 900 ms, unless it's then emptied by a
// cancel, or was down when the items arrived.
table Role | first_due: Duration {
  pressed  | 1000ms  // Its first batch can't wait anywhere.
  hurried  | 1050ms  // Its first batch could wait on an empty worker.
  patient  | 1100ms  // So could this one's, and for longer.
  emptied  | 1100ms
  back_up  | 1100ms
}

fn at(offset: Duration) -> MonotonicTime { MonotonicTime.distant_past() + offset }

// Returns a batcher whose workers have these roles, in equal runs. An item's value says whether
// it's to be cancelled.
fn booked(roles: [Role], workers: Int) -> Batcher<Bool> {
  times = TimeTable.new([32], [Row { size: 1, times: [100ms] }])
  var batches = Batcher<Bool>.new(Settings { times, workers, max_padding_percent: 20, margin: 0s })
  role_of = List.filled_by(workers, number => roles[number * roles.size / workers])
  _ = batches.decide_with_reports(at(0s), List.filled_by(workers, number => Report.down(number)))

  // Each comes up when the others are full, so that it gets just its own items.
  for number, role in role_of {
    if role == :back_up { continue }
    items = [role.first_due, 1100ms].map(due => Item {
      value: role == :emptied,
      length: 10,
      deadline: at(due),
    })

    decision = batches.decide_with_reports(at(850ms), [:up(number)], items)
    if decision.rejections != [] { panic("a worker has room for its own items") }
  }

  _ = batches.cancel(at(850ms), is_picked => is_picked)
  _ = batches.decide_with_reports(at(850ms), List.filled_by(workers, number => Report.up(number)))
  batches
}

// Takes the best of several tries, so that a busy machine doesn't change the answer.
fn time_of(batches: Batcher<Bool>) -> Duration {
  var best = 1h
  for _ in 0..5 {
    var tried = copy batches
    began = Clock.monotonic()
    _ = tried.decide(at(900ms))
    best = min(best, Clock.monotonic() - began)
  }

  best
}

fn main() -> u8 {
  var code: u8 = 0, rng = random.new(1)
  for _ in 0..12 {
    var roles =
      copy Role.all + List.filled_by(rng.below(4), _ => Role.all[rng.below(Role.all.size)])
    rng.shuffle(edit roles)
    (short, long) = (time_of(booked(roles, few_workers)), time_of(booked(roles, 8 * few_workers)))
    Console.print("{roles}: {short}, and then {long}")
    if long > short * allowed_ratio { code = 1 }
  }

  code
}
