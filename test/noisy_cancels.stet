// Times one cancel on each of many full plans, by tables whose times don't rise. A batch that
// shrinks then often has to wait for another to make way, and not every picked item can leave.
import batcher { Batcher, Item, Row, Settings, TimeTable }
import random

const plan_size = 2000

// Most take a few milliseconds.
const limit = 200ms

// How far a batch's later items are due after its first, along the plan.
type Spread = even | uneven | widening | narrowing

data Shape {
  batch_size: Int,
  // A full batch takes 10 ms, and each smaller one up to three times this much more or less.
  noise: Duration,
  reach: Duration,
  spread: Spread,
  // The chance that any item is picked. Without one, all but each batch's last item are.
  share: F64?,
  // This many batches at the front are due no later for shrinking.
  pinned: Int,
  // Whether half of the batches are overdue.
  is_late: Bool,
}

fn at(offset: Duration) -> MonotonicTime { MonotonicTime.distant_past() + offset }

fn random_shape(edit rng: random.Rng) -> Shape {
  Shape {
    batch_size: rng.between(2, 5),
    noise: 1us * [1, 10, 100, 3000][rng.below(4)],
    reach: 10ms * [1, 2, 5, 40, plan_size][rng.below(5)],
    spread: Spread.all[rng.below(Spread.all.size)],
    share: if rng.chance(0.5) { 0.5 } else { none },
    pinned: [0, 20][rng.below(2)],
    is_late: rng.chance(0.3),
  }
}

fn Shape.time_of_cancel(self, edit rng: random.Rng) -> Duration {
  rows = List.filled_by(@batch_size, index => {
    steps = if index + 1 == @batch_size { 0 } else { [-3, -1, 1, 1, 2, 3][rng.below(6)] }
    Row { size: index + 1, times: [10ms + @noise * steps] }
  })

  times = TimeTable.new([32], rows)
  var batches =
    Batcher<Bool>.new(Settings { times, workers: 1, max_padding_percent: 0, margin: 0s })
  for i in 1..=plan_size {
    gap = match @spread {
      _ if i <= @pinned => 0s
      :even => @reach
      :uneven => @reach * rng.between(1, 20) / 10
      :widening => @reach * i / plan_size
      :narrowing => @reach * (plan_size - i) / plan_size
    }

    // An item's value says whether it's picked.
    items = List.filled_by(@batch_size, index => Item {
      value: if @share is some(share) { rng.chance(share) } else { index + 1 < @batch_size },
      length: 10,
      deadline: at(10ms * i + 3 * @noise + gap * index),
    })

    _ = batches.decide(at(0s), items)
  }

  if batches.plan().size != plan_size { panic("each call's items make one batch") }

  // This takes the best of several tries, so that a busy machine doesn't change the answer.
  var best = 1h
  for _ in 0..3 {
    var tried = copy batches
    began = Clock.monotonic()
    _ = tried.cancel(at(if @is_late { 5ms * plan_size } else { 0s }), is_picked => is_picked)
    best = min(best, Clock.monotonic() - began)
  }

  best
}

fn main() -> u8 {
  var rng = random.new(1), slowest = 0s
  for _ in 0..60 {
    shape = random_shape(edit rng)
    time = shape.time_of_cancel(edit rng)
    if time > limit {
      Console.print("{time} for {shape}")
      return 1
    }

    slowest = max(slowest, time)
  }

  Console.print("the slowest took {slowest}")
  0
}
