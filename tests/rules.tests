// Runs a Batcher through random traffic, and checks each rule in NOTES.md after every call. The
// auditor works in whole microseconds, and uses none of the package's code.
import random
import ../batcher {
  Batcher, Decision, Dispatch, Item, Planned, Rejection, Row, Settings, TimeTable,
}

const sizes = [1, 2, 3, 6]
const lengths = [2, 5, 9]

// A batch as the auditor sees it.
data Work { duration: Int, deadline: Int }

type Auditor {
  grid: List<List<Int>>,
  percent: Int,
  margin: Int,
  busy_until: List<Int>,
  waiting: Map<Int, Item<Int>> = Map(),
}

fn moment(micros: Int) -> MonotonicTime { MonotonicTime.distant_past() + micros * 1us }

fn micros(time: MonotonicTime) -> Int { (time - MonotonicTime.distant_past()).micros() }

fn Auditor.time(self, size: Int, length: Int) -> Int? {
  row = try sizes.find_where(listed => listed >= size)
  try @grid[row].get(try lengths.find_where(listed => listed >= length))
}

fn longest(items: [Item<Int>]) -> Int {
  items.map(item => item.length).max() else panic("a batch is empty")
}

fn Auditor.work(self, items: [Item<Int>]) -> Work {
  Work {
    duration: @time(items.size, longest(items)) else panic("a batch is beyond the table"),
    deadline: items.map(item => micros(item.deadline)).min() else panic("a batch is empty"),
  }
}

fn Auditor.pads_too_much(self, items: [Item<Int>]) -> Bool {
  padded = longest(items)
  items.sum(item => padded - item.length) * 100 > @percent * items.size * padded
}

fn Auditor.all_finish(self, queue: [Work], start: Int) -> Bool {
  var clock = start
  for work in queue {
    if clock + work.duration > work.deadline { return false }
    clock += work.duration + @margin
  }

  true
}

fn Auditor.queue(self, plan: [Planned<Int>], worker: Int) -> List<Work> {
  plan.filter(batch => batch.worker == worker).map(batch => @work(batch.items))
}

// Says whether some worker could run this too, at any place in its queue.
fn Auditor.fits(self, plan: [Planned<Int>], extra: Work, now: Int) -> Bool {
  for worker, until in @busy_until {
    queue = @queue(plan, worker)
    start = if until <= now { now } else { until + @margin }
    for at in 0..=queue.size {
      var tried = copy queue
      tried.insert(at, extra)
      if @all_finish(tried, start) { return true }
    }
  }

  false
}

// Says whether an item could run alone, or be added to a planned batch, with the rest left on their
// workers.
fn Auditor.has_room(self, plan: [Planned<Int>], item: Item<Int>, now: Int) -> Bool {
  for at, batch in plan {
    grown = batch.items + [item]
    if @time(grown.size, longest(grown)) is none or @pads_too_much(grown) { continue }
    if @fits(plan[..at] + plan[at + 1..], @work(grown), now) { return true }
  }

  @fits(plan, @work([item]), now)
}

fn Auditor.check_rejection(edit self, rejection: Rejection<Int>, now: Int) {
  item = rejection.item
  expect @waiting.swap_remove(item.value) == item
  match @time(1, item.length) {
    none => expect rejection.reason == :too_long
    some(time) if now + time > micros(item.deadline) => expect rejection.reason == :too_late
    some(_) => expect rejection.reason == :no_room
  }
}

fn Auditor.check_dispatch(edit self, dispatch: Dispatch<Int>, now: Int) {
  for item in dispatch.items { expect @waiting.swap_remove(item.value) == item }

  work = @work(dispatch.items)
  expect now + work.duration <= work.deadline
  expect micros(dispatch.finishes_at) == now + work.duration
  expect dispatch.padded_length == longest(dispatch.items)
  expect not @pads_too_much(dispatch.items)
  expect @busy_until[dispatch.worker] <= now
  @busy_until[dispatch.worker] = now + work.duration
}

fn Auditor.check_plan(self, plan: [Planned<Int>], next_decision: MonotonicTime?, now: Int) {
  expect plan.flat_map(batch => batch.items.map(item => item.value)).sorted()
    == @waiting.keys().sorted()

  var due = List<Int>()
  for worker in 0..@busy_until.size {
    queue = @queue(plan, worker)
    for at, batch in plan.filter(each => each.worker == worker) {
      start = micros(batch.latest_start)
      expect @all_finish(queue[at..], start) and not @all_finish(queue[at..], start + 1)
      due.push(start - @margin)
    }
  }

  expect next_decision.map(micros) == due.min()
  expect due.all(time => time > now)
}

// Makes one call, and checks all that it did.
fn Auditor.call(
  edit self,
  edit batcher: Batcher<Int>,
  now: Int,
  arrivals: [Item<Int>],
  is_on_time: Bool,
) -> Decision<Int> {
  before = batcher.plan()
  decision = batcher.decide(moment(now), arrivals)
  plan = batcher.plan()
  rejected = decision.rejections.map(rejection => rejection.item)

  for item in arrivals {
    @waiting[item.value] = item
    is_hopeless = not (@time(1, item.length) is some(time) and now + time <= micros(item.deadline))
    if is_hopeless {
      expect rejected.has(item)
    } else if is_on_time and arrivals.size == 1 {
      expect rejected.has(item) == not @has_room(before, item, now)
    }
  }

  if is_on_time { expect rejected.all(item => arrivals.has(item)) }
  for rejection in decision.rejections { @check_rejection(rejection, now) }
  for dispatch in decision.dispatches {
    @check_dispatch(dispatch, now)
    queue = [@work(dispatch.items)] + @queue(plan, dispatch.worker)
    expect not @all_finish(queue, now + @margin + 1)
  }

  @check_plan(plan, decision.next_decision, now)
  decision
}

// The times mostly rise, but they're noisy, and the last row may be short.
fn random_grid(edit rng: random.Rng) -> List<List<Int>> {
  var grid = List<List<Int>>()
  for size in sizes {
    grid.push(lengths.map(length => 1 + size * length / 3 + rng.below(4)))
  }

  grid[sizes.size - 1].truncate(rng.between(1, lengths.size))
  grid
}

fn run(seed: Int, may_be_late: Bool) {
  var rng = random.new(seed)
  (workers, percent, margin) = (rng.between(1, 3), [0, 10, 25, 50, 100][rng.below(5)], rng.below(3))
  (gap, horizon) = ([2, 6, 30][rng.below(3)], [15, 60, 200][rng.below(3)])
  grid = random_grid(edit rng)
  rows = List.filled_by(sizes.size, at => Row {
    size: sizes[at],
    times: grid[at].map(time => time * 1us),
  })

  times = TimeTable.new(lengths, rows)
  var batcher = Batcher<Int>.new(Settings {
    times,
    workers,
    max_padding_percent: percent,
    margin: margin * 1us,
  })

  var auditor = Auditor { grid, percent, margin, busy_until: List.filled(workers, 0) }

  var now = 0, sent = 0, asked_for: Int? = none
  while sent < 80 or asked_for is not none {
    now += rng.below(gap)
    if asked_for is some(time) and not (may_be_late and rng.chance(0.3)) {
      now = min(now, time + margin)
    }

    count = if sent < 80 { [0, 1, 1, 1, 5][rng.below(5)] } else { 0 }
    arrivals = List.filled_by(count, at => Item {
      value: sent + at,
      length: rng.below(11),
      deadline: moment(now + rng.between(-2, horizon)),
    })

    sent += count
    is_on_time = now <= (asked_for else now) + margin
    asked_for = auditor.call(edit batcher, now, arrivals, is_on_time).next_decision.map(micros)
  }

  expect auditor.waiting.is_empty()
}

test "the rules hold for a caller that's on time" (seed: u32) { run(seed, may_be_late: false) }

test "the rules hold for a caller that's often late" (seed: u32) { run(seed, may_be_late: true) }
