// Times the package on simulated traffic, and prints how well it batched.
import batcher { Batcher, Item, Row, Settings, TimeTable }
import random

data Load {
  name: Text,
  items: Int,
  workers: Int,
  gap: Duration,
  soonest: Duration,
  latest: Duration,
  // This many of the items arrive together, a quarter of the way through.
  burst: Int = 0,
}

const loads: List<Load> = [
  Load { name: "light", items: 200_000, workers: 8, gap: 1ms, soonest: 100ms, latest: 1s },
  Load { name: "busy", items: 200_000, workers: 8, gap: 300us, soonest: 100ms, latest: 1s },
  Load { name: "overloaded", items: 200_000, workers: 8, gap: 50us, soonest: 100ms, latest: 1s },
  Load {
    name: "burst",
    items: 200_000,
    workers: 8,
    gap: 333us,
    soonest: 300ms,
    latest: 300ms,
    burst: 5_000,
  },
  Load { name: "many workers", items: 200_000, workers: 128, gap: 5us, soonest: 100ms, latest: 1s },
  Load { name: "deep queue", items: 100_000, workers: 8, gap: 0s, soonest: 1m, latest: 1h },
  Load {
    name: "deep and overloaded",
    items: 100_000,
    workers: 8,
    gap: 0s,
    soonest: 1s,
    latest: 15s,
  },
]

// A batch costs 8 ms, and 5 us for each unit of its padded lengths.
fn model_times() -> TimeTable {
  lengths: List<Int> = [32, 64, 128, 256, 384, 512]
  rows = [1, 2, 4, 8, 16, 32].map(size => Row {
    size,
    times: lengths.map(length => 8ms + 5us * size * length),
  })

  TimeTable.new(lengths, rows)
}

fn run(load: Load) {
  var batches = Batcher<Int>.new(Settings {
    times: model_times(),
    workers: load.workers,
    max_padding_percent: 20,
    margin: 200us,
  })

  var rng = random.new(1), sent = 0, served = 0, rejected = 0, dispatches = 0
  var arrives_at = MonotonicTime.distant_past(), asked_for: MonotonicTime? = none
  began = Clock.monotonic()
  while sent < load.items or asked_for is not none {
    var now = asked_for else arrives_at, arrivals = List<Item<Int>>()
    if sent < load.items and arrives_at <= now {
      now = arrives_at
      deadline = now + 1us * rng.between(load.soonest.micros(), load.latest.micros())
      arrivals.push(Item { value: sent, length: rng.between(1, 512), deadline })
      sent += 1
      is_in_burst = 0 < sent - load.items / 4 < load.burst
      if not is_in_burst { arrives_at += 1us * rng.between(0, 2 * load.gap.micros()) }
    }

    decision = batches.decide(now, arrivals)
    served += decision.dispatches.sum(dispatch => dispatch.items.size)
    dispatches += decision.dispatches.size
    rejected += decision.rejections.size
    asked_for = decision.next_decision
  }

  if served + rejected != sent { panic("every item comes out once") }
  each = (Clock.monotonic() - began).float_seconds() * 1e6 / F64(sent)
  Console.print(
    "{load.name}: {served} served in {dispatches} batches, {rejected} rejected, {each.to_fixed(1)} us an item"
  )
}

fn main() {
  for load in loads { run(load) }
}
