// Runs a Batcher through random traffic, with an auditor that checks every call.
import random
import ../batcher { Item, Report }
import ./auditor { Auditor }
import ./model { Model, lengths, moment, sizes }

const item_count = 80

// The times mostly rise, but they're noisy, and the last row may be short.
fn random_grid(edit rng: random.Rng) -> List<List<Int>> {
  var grid = List<List<Int>>()
  for size in sizes {
    grid.push(lengths.map(length => 1 + size * length / 3 + rng.below(4)))
  }

  grid[sizes.size - 1].truncate(rng.between(1, lengths.size))
  grid
}

// How a caller behaves. By default it's on time, and neither reports nor cancels.
data Caller {
  may_be_late: Bool = false,
  may_go_back: Bool = false,
  extra_workers: Int = 0,
  // Deadlines are rounded up to a multiple of this.
  deadline_step: Int = 1,
  has_reports: Bool = false,
  allowance: Int? = none,
  cancels: Bool = false,
}

// One caller's way through its random traffic.
type Run {
  caller: Caller,
  rng: random.Rng,
  auditor: Auditor,
  // Calls are less than `gap` apart, and items are due at most `horizon` after they arrive.
  gap: Int,
  horizon: Int,
  now: Int = 0,
  sent: Int = 0,
  asked_for: Int? = none,
}

fn Run.new(caller: Caller, seed: Int) -> Run {
  var rng = random.new(seed)
  workers = rng.between(1, 3) + caller.extra_workers
  (percent, margin) = ([0, 10, 25, 50, 100][rng.below(5)], rng.below(3))
  (gap, horizon) = ([2, 6, 30][rng.below(3)], [15, 60, 200][rng.below(3)])
  var grid = random_grid(edit rng)

  // A batch that shrinks may need a row that it never grew through at its present length.
  if caller.cancels and rng.chance(0.3) { grid[rng.between(1, 2)].truncate(2) }

  busy_until = List.filled(workers, 0)
  model = Model { grid, percent, margin, busy_until, allowance: caller.allowance }
  Run { caller, rng, auditor: Auditor.new(model), gap, horizon }
}

fn Run.has_more_to_send(self) -> Bool { @sent < item_count }

fn Run.is_on_time(self) -> Bool { @now <= (@asked_for else @now) + @auditor.model.margin }

fn Run.move_clock(edit self) {
  @now += @rng.below(@gap)
  if @asked_for is some(time) and not (@caller.may_be_late and @rng.chance(0.3)) {
    @now = min(@now, time + @auditor.model.margin)
  }

  if @caller.may_go_back and @has_more_to_send() and @rng.chance(0.2) {
    @now = max(@now - @rng.below(@horizon), 0)
  }
}

// Some of the picks are of items that have gone, or haven't been sent yet.
fn Run.cancel(edit self) {
  share = [0.1, 0.3, 0.7][@rng.below(3)]
  picked = List.filled_by(@sent + 3, value => value).filter(_ => @rng.chance(share))
  next = @auditor.cancel(@now, picked)

  // A caller that's on time is left on time.
  if @is_on_time() {
    if next is some(time) { expect time >= min(@asked_for else @now, @now) }
    @asked_for = next
  }
}

fn Run.random_arrivals(edit self) -> List<Item<Int>> {
  count = if @has_more_to_send() { [0, 1, 1, 1, 5][@rng.below(5)] } else { 0 }
  List.filled_by(count, at => Item {
    value: @sent + at,
    length: @rng.below(11),
    deadline: moment((@now + @rng.between(-2, @horizon)).round_up(@caller.deadline_step)),
  })
}

// Most ends are of recent dispatches. Some are stale, repeated or ahead of their batches, and some
// of the workers don't exist.
fn Run.random_report(edit self) -> Report {
  workers = @auditor.model.busy_until.size
  worker = if @rng.chance(0.1) { [-1, workers][@rng.below(2)] } else { @rng.below(workers) }
  match @rng.below(10) {
    0 => :down(worker)
    1..=3 => :up(worker)
    4 => :busy(worker, moment(@now + @rng.between(-3, 20)))
    else => :ended(@auditor.model.given_to.size + 1 - @rng.below(workers + 2))
  }
}

fn Run.decide(edit self) {
  arrivals = @random_arrivals()
  @sent += arrivals.size
  var reports = List<Report>()
  while @caller.has_reports and @rng.chance(0.5) { reports.push(@random_report()) }

  @asked_for = @auditor.decide(@now, reports, arrivals, @is_on_time())
}

// Sends all the items, and goes on calling until none is waiting.
fn Caller.run(self, seed: Int) {
  var run = Run.new(self, seed)
  while run.has_more_to_send() or run.asked_for is not none {
    run.move_clock()
    was_on_time = run.is_on_time()
    if @cancels and run.rng.chance(0.3) {
      run.cancel()

      // Only a late caller goes straight on to ask for a decision.
      if was_on_time { continue }
    }

    run.decide()
  }

  expect run.auditor.waiting.is_empty()
}

test "the rules hold for a caller that's on time" (seed: u32) { Caller {}.run(seed) }

test "the rules hold for a caller that's often late" (seed: u32) {
  Caller { may_be_late: true }.run(seed)
}

test "the rules hold for a caller whose clock sometimes goes back" (seed: u32) {
  Caller { may_be_late: true, may_go_back: true }.run(seed)
}

// That brings many ties between workers, and batches that come due together.
test "the rules hold when many items share a deadline, on more workers" (seed: u32) {
  Caller { extra_workers: 2, deadline_step: 40 }.run(seed)
}

type SmallAllowance = Int where 1 <= it <= 12

test "the rules hold for a caller that reports" (seed: u32, allowance: SmallAllowance?) {
  Caller { has_reports: true, allowance }.run(seed)
}

// Batches that come off their plans together then often tie, and so do their items.
test "the rules hold for a caller that reports, when many items share a deadline" (
  seed: u32,
  allowance: SmallAllowance?,
) {
  Caller { extra_workers: 2, deadline_step: 40, has_reports: true, allowance }.run(seed)
}

test "the rules hold for a caller that reports, and is late or has a clock that goes back" (
  seed: u32,
  allowance: SmallAllowance?,
) {
  Caller { may_be_late: true, may_go_back: true, has_reports: true, allowance }.run(seed)
}

test "the rules hold for a caller that cancels" (seed: u32) { Caller { cancels: true }.run(seed) }

test "the rules hold for a caller that cancels items which share deadlines" (seed: u32) {
  Caller { deadline_step: 40, cancels: true }.run(seed)
}

test "the rules hold for a caller that cancels, reports, and is late or has a clock that goes back" (
  seed: u32,
  allowance: SmallAllowance?,
) {
  Caller { may_be_late: true, may_go_back: true, has_reports: true, allowance, cancels: true }.run(
    seed
  )
}

// Random traffic seldom brings a late cancel to a plan with no time to spare.
test "the rules hold for a cancel on a full plan, however late it is" (seed: u32, is_noisy: Bool) {
  var rng = random.new(seed)
  model = Model {
    grid: if is_noisy {
      sizes.map(_ => lengths.map(_ => rng.between(3, 9)))
    } else {
      random_grid(edit rng)
    },
    percent: [10, 25, 100][rng.below(3)],
    margin: rng.below(3),
    busy_until: [0],
    allowance: none,
  }

  (start, step) = ([0, 100][rng.below(2)], [1, 10][rng.below(2)])
  arrivals = List.filled_by(24, value => Item {
    value,
    length: rng.below(10),
    deadline: moment(start + rng.between(5, 60).round_up(step)),
  })

  var auditor = Auditor.new(model)
  _ = auditor.decide(start, [], arrivals, is_on_time: true)
  for now in start..start + 50 by 5 {
    var tried = copy auditor
    picked = arrivals.map(item => item.value).filter(_ => rng.chance(0.5))
    _ = tried.cancel(now, picked)
    _ = tried.decide(now + tried.model.margin, [], [], is_on_time: false)
  }
}
