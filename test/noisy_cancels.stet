// Times one cancel on each of many full plans, by tables whose times don't rise. A batch that
// shrinks then often has to wait for another to make way, and some picked items may stay.
import batcher { Batcher, Item, Row, Settings, TimeTable }
import random
import ./timing { at, best_time, is_quick }

// The number of batches in a drawn plan.
const plan_size = 2000

// Most cancels on those take a few milliseconds.
const drawn_limit = 200ms

// How far a batch's later items are due after its first, along the plan.
type Spread = even | uneven | widening | narrowing

data Shape {
  batch_size: Int,
  // A full batch takes 10 ms, and each smaller one up to three times this much more or less.
  noise: Duration,
  reach: Duration,
  spread: Spread,
  // The chance that any item is picked. Without one, all but each batch's last item are.
  share: F64?,
  // This many batches at the front are due no later for shrinking.
  pinned: Int,
  // Whether half of the batches are overdue.
  is_late: Bool,
}

fn random_shape(edit rng: random.Rng) -> Shape {
  Shape {
    batch_size: rng.between(2, 5),
    noise: 1us * [1, 10, 100, 3000][rng.below(4)],
    reach: 10ms * [1, 2, 5, 40, plan_size][rng.below(5)],
    spread: Spread.all[rng.below(Spread.all.size)],
    share: if rng.chance(0.5) { 0.5 } else { none },
    pinned: [0, 20][rng.below(2)],
    is_late: rng.chance(0.3),
  }
}

fn Shape.time_of_cancel(self, edit rng: random.Rng) -> Duration {
  rows = List.filled_by(@batch_size, index => {
    steps = if index + 1 == @batch_size { 0 } else { [-3, -1, 1, 1, 2, 3][rng.below(6)] }
    Row { size: index + 1, times: [10ms + @noise * steps] }
  })

  times = TimeTable.new([32], rows)
  var batches =
    Batcher<Bool>.new(Settings { times, workers: 1, max_padding_percent: 0, margin: 0s })
  for i in 1..=plan_size {
    gap = match @spread {
      _ if i <= @pinned => 0s
      :even => @reach
      :uneven => @reach * rng.between(1, 20) / 10
      :widening => @reach * i / plan_size
      :narrowing => @reach * (plan_size - i) / plan_size
    }

    // An item's value says whether it's picked.
    items = List.filled_by(@batch_size, index => Item {
      value: if @share is some(share) { rng.chance(share) } else { index + 1 < @batch_size },
      length: 10,
      deadline: at(10ms * i + 3 * @noise + gap * index),
    })

    _ = batches.decide(at(0s), items)
  }

  if batches.plan().size != plan_size { panic("each call's items make one batch") }

  now = at(if @is_late { 5ms * plan_size } else { 0s })
  best_time(batches, tries: 3, tried => { _ = tried.cancel(now, is_picked => is_picked) })
}

fn cancels_on_drawn_plans() -> Bool {
  var rng = random.new(1), slowest = 0s
  for _ in 0..60 {
    shape = random_shape(edit rng)
    time = shape.time_of_cancel(edit rng)
    if time > drawn_limit { return is_quick("{shape}", time, drawn_limit) }
    slowest = max(slowest, time)
  }

  is_quick("the slowest drawn plan", slowest, drawn_limit)
}

// One item leaves each pair of a full plan. The other is due later, but takes longer by itself. The
// limit is many times what that should take, so one try is enough.
fn cancels_half_of_pairs(pairs: Int, alone: Duration, later_by: Duration) -> Bool {
  times = TimeTable.new([32], [Row { size: 1, times: [alone] }, Row { size: 2, times: [10ms] }])
  var batches =
    Batcher<Int>.new(Settings { times, workers: 1, max_padding_percent: 20, margin: 0s })
  for i in 1..=pairs {
    due = at(10ms * i + 1ms)
    first = Item { value: 2 * i, length: 10, deadline: due }
    second = Item { value: 2 * i + 1, length: 10, deadline: due + later_by }
    _ = batches.decide(at(0s), [first, second])
  }

  time = best_time(batches, tries: 1, tried => {
    answer = tried.cancel(at(0s), value => value % 2 == 0)
    if answer.cancelled.size != pairs { panic("every picked item is handed back") }
  })

  is_quick("cancel from {pairs} pairs", time, 1s)
}

fn main() -> u8 {
  results = [
    cancels_on_drawn_plans(),
    cancels_half_of_pairs(4000, alone: 10.1ms, later_by: 400ms),
    cancels_half_of_pairs(2000, alone: 10.01ms, later_by: 20ms),
    cancels_half_of_pairs(20_000, alone: 10.001ms, later_by: 20ms),
  ]

  if results.has(false) { 1 } else { 0 }
}
