// Runs a Batcher through random traffic, and checks each rule in NOTES.md after every call. The
// auditor works in whole microseconds, and uses none of the package's code. It also works out, by
// trying every choice, which items each call has to reject and where it has to put the others.
import random
import ../batcher {
  Batcher, Decision, Dispatch, Item, Planned, Reason, Rejection, Report, Row, Settings, TimeTable,
}

const sizes = [1, 2, 3, 6]
const lengths = [2, 5, 9]
const item_count = 80
const after_every_deadline = 1_000_000

// A batch as the auditor sees it.
data Work { duration: Int, deadline: Int }

// A plan lists these by worker, and then in the order that they'll run.
data Group { worker: Int, items: List<Item<Int>> }

// Where a batch could go in a plan, and when the first batch that it affects would then start.
data Place { worker: Int, index: Int, start: Int }

type Auditor {
  grid: List<List<Int>>,
  percent: Int,
  margin: Int,
  busy_until: List<Int>,
  waiting: Map<Int, Item<Int>> = Map(),
  // The items that have had :no_room while some worker was up.
  crowding: List<Item<Int>> = [],
  allowance: Int?,
  // The worker of each dispatch so far, from number 1 on.
  given_to: List<Int> = [],
  ended: Set<Int> = Set(),
  down: Set<Int> = Set(),
}

fn moment(micros: Int) -> MonotonicTime { MonotonicTime.distant_past() + micros * 1us }

fn micros(time: MonotonicTime) -> Int { (time - MonotonicTime.distant_past()).micros() }

fn Auditor.time(self, size: Int, length: Int) -> Int? {
  row = try sizes.find_where(listed => listed >= size)
  try @grid[row].get(try lengths.find_where(listed => listed >= length))
}

fn longest(items: [Item<Int>]) -> Int {
  items.map(item => item.length).max() else panic("a batch is empty")
}

fn Auditor.work(self, items: [Item<Int>]) -> Work {
  Work {
    duration: @time(items.size, longest(items)) else panic("a batch is beyond the table"),
    deadline: items.map(item => micros(item.deadline)).min() else panic("a batch is empty"),
  }
}

fn padding(items: [Item<Int>]) -> Int { items.sum(item => longest(items) - item.length) }

fn Auditor.pads_too_much(self, items: [Item<Int>]) -> Bool {
  padding(items) * 100 > @percent * items.size * longest(items)
}

fn Auditor.is_hopeless(self, item: Item<Int>, now: Int) -> Bool {
  not (@time(1, item.length) is some(time) and now + time <= micros(item.deadline))
}

fn groups(plan: [Planned<Int>]) -> List<Group> {
  plan.map(batch => Group { worker: batch.worker, items: batch.items })
}

fn Auditor.all_finish(self, queue: [Work], start: Int) -> Bool {
  var clock = start
  for work in queue {
    if clock + work.duration > work.deadline { return false }
    clock += work.duration + @margin
  }

  true
}

fn Auditor.queue(self, plan: [Group], worker: Int) -> List<Work> {
  plan.filter(batch => batch.worker == worker).map(batch => @work(batch.items))
}

fn Auditor.ready(self, worker: Int, now: Int) -> Int {
  if @down.has(worker) { return after_every_deadline }
  if @busy_until[worker] <= now { now } else { @busy_until[worker] + @margin }
}

// Returns the earliest start that can be left to a later call.
fn Auditor.ready_later(self, worker: Int, now: Int) -> Int {
  if @down.has(worker) { return after_every_deadline }
  max(@busy_until[worker], now + 1) + @margin
}

// Says whether a queue could have this at some place in it too.
fn Auditor.fits_in(self, queue: [Work], extra: Work, start: Int) -> Bool {
  any at in 0..=queue.size { @all_finish(queue[..at] + [extra] + queue[at..], start) }
}

fn Auditor.fits(self, plan: [Group], extra: Work, now: Int) -> Bool {
  any worker in 0..@busy_until.size { @fits_in(@queue(plan, worker), extra, @ready(worker, now)) }
}

// Says whether an item could be added to a planned batch, with the rest left on their workers.
fn Auditor.can_join(self, plan: [Group], at: Int, item: Item<Int>, now: Int) -> Bool {
  grown = plan[at].items + [item]
  if @time(grown.size, longest(grown)) is none or @pads_too_much(grown) { return false }
  @fits(plan[..at] + plan[at + 1..], @work(grown), now)
}

// Returns the padding and the time that an item would add to a batch.
fn Auditor.cost(self, items: [Item<Int>], item: Item<Int>) -> (Int, Int) {
  grown = items + [item]
  (padding(grown) - padding(items), @work(grown).duration - @work(items).duration)
}

// Returns the last start of a queue that isn't empty.
fn Auditor.last_start(self, queue: [Work]) -> Int {
  var start = queue[0].deadline
  while not @all_finish(queue, start) { start -= 1 }
  start
}

// Returns a batch's place, in order of deadline, on the first of the workers where it and the
// batches that it pushes forward can start latest. Each worker can begin at its time in `ready`.
fn Auditor.best_place(self, plan: [Group], items: [Item<Int>], ready: [Int]) -> Place? {
  work = @work(items)
  var places = List<Place>()
  for worker, start in ready {
    queue = @queue(plan, worker)
    at = queue.count(other => other.deadline <= work.deadline)
    tried = queue[..at] + [work] + queue[at..]
    if not @all_finish(tried, start) { continue }

    var first = at
    while first > 0 and @last_start(tried[first - 1..]) < @last_start(queue[first - 1..]) {
      first -= 1
    }

    index = plan.count(batch => batch.worker < worker) + at
    places.push(Place { worker, index, start: @last_start(tried[first..]) })
  }

  places.min_by(place => (-place.start, place.worker))
}

fn Auditor.place(self, edit plan: List<Group>, items: [Item<Int>], now: Int) {
  ready = List.filled_by(@busy_until.size, worker => @ready(worker, now))
  best = @best_place(plan, items, ready)
    else panic("a batch that fits anywhere fits in order of deadline")
  plan.insert(best.index, Group { worker: best.worker, items })
}

// Says whether an arrival that could only start a batch has to be turned away.
fn Auditor.is_crowded_out(self, plan: [Group], item: Item<Int>, now: Int) -> Bool {
  var full = List.filled(1, item)
  while @time(full.size + 1, item.length) is not none { full.push(item) }

  is_any_idle = any worker, until in @busy_until {
    until <= now and @queue(plan, worker).is_empty() and not @down.has(worker)
  }

  @crowding.any(other => now < micros(other.deadline))
    and not is_any_idle
    and not @fits(plan, @work(full), now)
}

// Gives the items their turns, and returns those that get no place.
fn Auditor.admit(
  edit self,
  edit plan: List<Group>,
  items: [Item<Int>],
  now: Int,
  are_arrivals: Bool,
) -> List<Rejection<Int>> {
  var rejected = List<Rejection<Int>>()
  for item in items.sorted_by(each => (each.deadline, each.length)) {
    if @is_hopeless(item, now) {
      reason: Reason = if @time(1, item.length) is none { :too_long } else { :too_late }
      rejected.push(Rejection { item, reason })
      continue
    }

    openings = List.filled_by(plan.size, at => at).filter(at => @can_join(plan, at, item, now))
    if openings.min_by(at => (@cost(plan[at].items, item), at)) is some(at) {
      grown = plan.remove(at).items + [item]
      @place(edit plan, grown, now)
    } else if not @fits(plan, @work([item]), now) {
      rejected.push(Rejection { item, reason: :no_room })
      if @down.size < @busy_until.size { @crowding.push(item) }
    } else if are_arrivals and @is_crowded_out(plan, item, now) {
      rejected.push(Rejection { item, reason: :crowded })
    } else {
      @place(edit plan, [item], now)
    }
  }

  rejected
}

fn Auditor.latest_dispatch(self, worker: Int) -> Int? {
  (try @given_to.find_last_where(other => other == worker)) + 1
}

fn Auditor.owes_an_end(self, worker: Int) -> Bool {
  @allowance is not none and @latest_dispatch(worker) is some(number) and not @ended.has(number)
}

fn Auditor.counts(self, report: Report) -> Bool {
  match report {
    :ended(number) => @given_to.get(number - 1) is some(worker)
      and @latest_dispatch(worker) == number
      and not @ended.has(number)
    :busy(worker, _) | :down(worker) | :up(worker) => 0 <= worker < @busy_until.size
  }
}

// Applies the reports and then the allowance, and returns the reports that change nothing.
fn Auditor.hear(edit self, reports: [Report], now: Int) -> List<Report> {
  var ignored = List<Report>()
  for report in reports {
    match report {
      _ if not @counts(report) => ignored.push(report)
      :ended(number) => {
        @ended.add(number)
        @busy_until[@given_to[number - 1]] = 0
      }

      :busy(worker, until) => @busy_until[worker] = max(@busy_until[worker], micros(until))
      :down(worker) => @down.add(worker)
      :up(worker) => @down.retain(other => other != worker)
    }
  }

  for worker in 0..@busy_until.size {
    if @busy_until[worker] <= now and @owes_an_end(worker) and @allowance is some(allowance) {
      @busy_until[worker] = now + allowance
    }
  }

  ignored
}

// Takes batches off the front of each worker's queue until the rest can finish.
fn Auditor.take_overdue(self, edit plan: List<Group>, now: Int) -> List<Group> {
  var overdue = List<Group>()
  for worker in 0..@busy_until.size {
    while not @all_finish(@queue(plan, worker), @ready(worker, now)) {
      overdue.push(plan.remove(plan.count(batch => batch.worker < worker)))
    }
  }

  overdue
}

// Moves each batch whose worker is down or busy to wherever it fits whole. Returns the items of the
// others, in the order of the plan.
fn Auditor.move_whole(self, edit plan: List<Group>, overdue: [Group], now: Int) -> List<Item<Int>> {
  var moved = List<Group>()
  for batch in overdue.sorted_by(each => @work(each.items).deadline) {
    if not @down.has(batch.worker) and @busy_until[batch.worker] <= now { continue }
    if not @fits(plan, @work(batch.items), now) { continue }
    @place(edit plan, batch.items, now)
    moved.push(batch)
  }

  overdue.filter(batch => not moved.has(batch)).flat_map(batch => batch.items)
}

// Moves the first batch that's due and could wait on another worker, and says whether there was
// one.
fn Auditor.hand_over(self, edit plan: List<Group>, now: Int) -> Bool {
  later = List.filled_by(@busy_until.size, worker => @ready_later(worker, now))
  for worker, start in later {
    if @all_finish(@queue(plan, worker), start) { continue }

    first = plan.count(batch => batch.worker < worker)
    items = plan[first].items
    best = @best_place(plan, items, later) else continue
    _ = plan.remove(first)
    index = if best.index > first { best.index - 1 } else { best.index }
    plan.insert(index, Group { worker: best.worker, items })
    return true
  }

  false
}

fn Auditor.check_dispatch(edit self, dispatch: Dispatch<Int>, now: Int) {
  for item in dispatch.items { expect @waiting.swap_remove(item.value) == item }

  work = @work(dispatch.items)
  expect now + work.duration <= work.deadline
  expect micros(dispatch.finishes_at) == now + work.duration
  expect dispatch.padded_length == longest(dispatch.items)
  expect not @pads_too_much(dispatch.items)
  expect @busy_until[dispatch.worker] <= now
  expect not @down.has(dispatch.worker) and not @owes_an_end(dispatch.worker)
  @busy_until[dispatch.worker] = now + work.duration
  @given_to.push(dispatch.worker)
}

// Checks that the plan has just the waiting items, and each batch's true last moment.
fn Auditor.check_plan(self, plan: [Planned<Int>]) {
  expect plan.flat_map(batch => batch.items.map(item => item.value)).sorted()
    == @waiting.keys().sorted()

  for worker in 0..@busy_until.size {
    queue = @queue(groups(plan), worker)
    for at, batch in plan.filter(each => each.worker == worker) {
      start = micros(batch.latest_start)
      expect @all_finish(queue[at..], start) and not @all_finish(queue[at..], start + 1)
    }
  }
}

// Hears the reports, makes the call, and checks its dispatches' numbers and what it ignored.
fn Auditor.decide(
  edit self,
  edit batcher: Batcher<Int>,
  now: Int,
  reports: [Report],
  arrivals: [Item<Int>],
) -> Decision<Int> {
  ignored = @hear(reports, now)
  if reports.is_empty() { return batcher.decide(moment(now), arrivals) }

  numbered = batcher.decide_with_reports(moment(now), reports, arrivals)
  expect numbered.ignored == ignored
  for at, (number, _) in numbered.dispatches { expect number == @given_to.size + at + 1 }

  Decision {
    dispatches: numbered.dispatches.map(each => each.1),
    rejections: numbered.rejections,
    next_decision: numbered.next_decision,
  }
}

// Makes one call, and checks all that it did.
fn Auditor.call(
  edit self,
  edit batcher: Batcher<Int>,
  now: Int,
  reports: [Report],
  arrivals: [Item<Int>],
  is_on_time: Bool,
) -> Decision<Int> {
  var expected = groups(batcher.plan())
  was_busy_until = copy @busy_until
  decision = @decide(edit batcher, now, reports, arrivals)
  let_down = expected
    .filter(batch => {
      @down.has(batch.worker) or @busy_until[batch.worker] > max(was_busy_until[batch.worker], now)
    })
    .flat_map(batch => batch.items)

  plan = batcher.plan()
  rejected = decision.rejections.map(rejection => rejection.item)

  for item in arrivals {
    @waiting[item.value] = item
    if @is_hopeless(item, now) { expect rejected.has(item) }
  }

  overdue = @take_overdue(edit expected, now)
  unmoved = @move_whole(edit expected, overdue, now)
  dropped = @admit(edit expected, unmoved, now, are_arrivals: false)
  expect decision.rejections == dropped + @admit(edit expected, arrivals, now, are_arrivals: true)
  while @hand_over(edit expected, now) {}
  started = decision.dispatches.map(batch => Group { worker: batch.worker, items: batch.items })
  expect (started + groups(plan)).sorted_by(batch => batch.worker) == expected

  if is_on_time {
    expect rejected.all(item => arrivals.has(item) or let_down.has(item))
  }

  for item in rejected { expect @waiting.swap_remove(item.value) == item }
  for dispatch in decision.dispatches {
    @check_dispatch(dispatch, now)
    queue = [@work(dispatch.items)] + @queue(groups(plan), dispatch.worker)
    expect not @all_finish(queue, now + @margin + 1)
    for worker in 0..@busy_until.size {
      if started.any(batch => batch.worker == worker) { continue }
      expect not @fits_in(@queue(groups(plan), worker), queue[0], @ready_later(worker, now))
    }
  }

  @check_plan(plan)
  due = plan.map(batch => micros(batch.latest_start) - @margin)
  expect decision.next_decision.map(micros) == due.min()
  expect due.all(time => time > now)
  decision
}

// Returns the plan once these items have left, as the ticket words it: one batch at a time, and
// whether or not the rest could run.
fn without(plan: [Group], gone: [Int]) -> List<Group> {
  var after = copy plan
  for batch in plan {
    items = batch.items.filter(item => not gone.has(item.value))
    if items == batch.items { continue }

    after.retain(other => other != batch)
    deadline = items.map(item => item.deadline).min() else continue
    at = after.count(other => {
      other.worker < batch.worker
        or (other.worker == batch.worker and other.items.any(item => item.deadline <= deadline))
    })

    after.insert(at, Group { worker: batch.worker, items })
  }

  after
}

// Says whether these items could leave without breaking a rule.
fn Auditor.may_leave(self, plan: [Group], gone: [Int], now: Int) -> Bool {
  after = without(plan, gone)
  are_batches = after.all(batch => {
    @time(batch.items.size, longest(batch.items)) is not none and not @pads_too_much(batch.items)
  })

  var punctual = copy plan
  _ = @take_overdue(edit punctual, now)
  kept = punctual.flat_map(batch => batch.items)

  // From the first batch that could still start in time, it's as if the worker had missed nothing.
  are_batches and every worker, until in @busy_until {
    (was, is_now) = (@queue(punctual, worker), @queue(after, worker))
    first =
      after.filter(batch => batch.worker == worker).find_where(batch => kept.has(batch.items[0]))
    rest = is_now[(first else is_now.size)..]
    @all_finish(is_now, 0)
      and (@all_finish(rest, max(now, until) + @margin) or @all_finish(rest, @last_start(was)))
  }
}

// Checks that the items which have gone could leave, and that no other picked item could have too.
fn Auditor.check_leavers(self, plan: [Group], picked: [Int], gone: [Int], now: Int) {
  expect @may_leave(plan, gone, now)

  staying = plan.map(batch => {
    batch.items.map(item => item.value).filter(id => picked.has(id) and not gone.has(id))
  })

  // That's by itself, with the others in its batch, or with all the others.
  for left in staying {
    for id in left { expect not @may_leave(plan, gone + [id], now) }
    expect left.is_empty() or not @may_leave(plan, gone + left, now)
  }

  expect staying.all(left => left.is_empty()) or not @may_leave(plan, picked, now)
}

// Cancels, checks all that it did, and returns the next decision time.
fn Auditor.cancel(edit self, edit batcher: Batcher<Int>, now: Int, picked: [Int]) -> Int? {
  before = groups(batcher.plan())
  answer = batcher.cancel(moment(now), value => picked.has(value))
  for item in answer.cancelled {
    expect picked.has(item.value) and @waiting.swap_remove(item.value) == item
  }

  gone = answer.cancelled.map(item => item.value)
  @check_leavers(before, picked, gone, now)
  expect answer.cancelled
    == before.flat_map(batch => batch.items).filter(item => gone.has(item.value))
  expect groups(batcher.plan()) == without(before, gone)

  // Whatever may leave, a decision now would only take items off the plan that it would have
  // anyway.
  var (was, is_now) = (copy before, groups(batcher.plan()))
  missed = @take_overdue(edit was, now).flat_map(batch => batch.items)
  expect @take_overdue(edit is_now, now).all(batch => batch.items.all(item => missed.has(item)))

  // Only a plan that has missed its start can be due before its worker is free.
  due = batcher.plan().map(batch => {
    max(micros(batch.latest_start) - @margin, @busy_until[batch.worker])
  })

  @check_plan(batcher.plan())
  expect answer.next_decision.map(micros) == due.min()
  due.min()
}

// The times mostly rise, but they're noisy, and the last row may be short.
fn random_grid(edit rng: random.Rng) -> List<List<Int>> {
  var grid = List<List<Int>>()
  for size in sizes {
    grid.push(lengths.map(length => 1 + size * length / 3 + rng.below(4)))
  }

  grid[sizes.size - 1].truncate(rng.between(1, lengths.size))
  grid
}

// Most ends are of recent dispatches. Some are stale, repeated or ahead of their batches, and some
// of the workers don't exist.
fn Auditor.random_report(self, edit rng: random.Rng, now: Int) -> Report {
  workers = @busy_until.size
  worker = if rng.chance(0.1) { [-1, workers][rng.below(2)] } else { rng.below(workers) }
  match rng.below(10) {
    0 => :down(worker)
    1..=3 => :up(worker)
    4 => :busy(worker, moment(now + rng.between(-3, 20)))
    else => :ended(@given_to.size + 1 - rng.below(workers + 2))
  }
}

fn Auditor.new_batcher(self) -> Batcher<Int> {
  rows = List.filled_by(sizes.size, at => Row {
    size: sizes[at],
    times: @grid[at].map(time => time * 1us),
  })

  Batcher<Int>.new(Settings {
    times: TimeTable.new(lengths, rows),
    workers: @busy_until.size,
    max_padding_percent: @percent,
    margin: @margin * 1us,
    overrun_allowance: if @allowance is some(time) { time * 1us } else { none },
  })
}

// How a caller behaves. By default it's on time, and neither reports nor cancels.
data Caller {
  may_be_late: Bool = false,
  may_go_back: Bool = false,
  extra_workers: Int = 0,
  // Deadlines are rounded up to a multiple of this.
  deadline_step: Int = 1,
  has_reports: Bool = false,
  allowance: Int? = none,
  cancels: Bool = false,
}

// One caller's way through its random traffic.
type Run {
  caller: Caller,
  rng: random.Rng,
  auditor: Auditor,
  batcher: Batcher<Int>,
  // Calls are less than `gap` apart, and items are due at most `horizon` after they arrive.
  gap: Int,
  horizon: Int,
  now: Int = 0,
  sent: Int = 0,
  asked_for: Int? = none,
}

fn Run.new(caller: Caller, seed: Int) -> Run {
  var rng = random.new(seed)
  workers = rng.between(1, 3) + caller.extra_workers
  (percent, margin) = ([0, 10, 25, 50, 100][rng.below(5)], rng.below(3))
  (gap, horizon) = ([2, 6, 30][rng.below(3)], [15, 60, 200][rng.below(3)])
  var grid = random_grid(edit rng)

  // A batch that shrinks may need a row that it never grew through at its present length.
  if caller.cancels and rng.chance(0.3) { grid[rng.between(1, 2)].truncate(2) }

  busy_until = List.filled(workers, 0)
  auditor = Auditor { grid, percent, margin, busy_until, allowance: caller.allowance }
  Run { caller, rng, batcher: auditor.new_batcher(), auditor, gap, horizon }
}

fn Run.has_more_to_send(self) -> Bool { @sent < item_count }

fn Run.is_on_time(self) -> Bool { @now <= (@asked_for else @now) + @auditor.margin }

fn Run.move_clock(edit self) {
  @now += @rng.below(@gap)
  if @asked_for is some(time) and not (@caller.may_be_late and @rng.chance(0.3)) {
    @now = min(@now, time + @auditor.margin)
  }

  if @caller.may_go_back and @has_more_to_send() and @rng.chance(0.2) {
    @now = max(@now - @rng.below(@horizon), 0)
  }
}

// Some of the picks are of items that have gone, or haven't been sent yet.
fn Run.cancel(edit self) {
  share = [0.1, 0.3, 0.7][@rng.below(3)]
  picked = List.filled_by(@sent + 3, value => value).filter(_ => @rng.chance(share))
  next = @auditor.cancel(edit @batcher, @now, picked)

  // A caller that's on time is left on time.
  if @is_on_time() {
    if next is some(time) { expect time >= min(@asked_for else @now, @now) }
    @asked_for = next
  }
}

fn Run.random_arrivals(edit self) -> List<Item<Int>> {
  count = if @has_more_to_send() { [0, 1, 1, 1, 5][@rng.below(5)] } else { 0 }
  List.filled_by(count, at => Item {
    value: @sent + at,
    length: @rng.below(11),
    deadline: moment((@now + @rng.between(-2, @horizon)).round_up(@caller.deadline_step)),
  })
}

fn Run.decide(edit self) {
  arrivals = @random_arrivals()
  @sent += arrivals.size
  var reports = List<Report>()
  while @caller.has_reports and @rng.chance(0.5) {
    reports.push(@auditor.random_report(edit @rng, @now))
  }

  is_on_time = @is_on_time()
  decision = @auditor.call(edit @batcher, @now, reports, arrivals, is_on_time)
  @asked_for = decision.next_decision.map(micros)
}

// Sends all the items, and goes on calling until none is waiting.
fn Caller.run(self, seed: Int) {
  var run = Run.new(self, seed)
  while run.has_more_to_send() or run.asked_for is not none {
    run.move_clock()
    was_on_time = run.is_on_time()
    if @cancels and run.rng.chance(0.3) {
      run.cancel()

      // Only a late caller goes straight on to ask for a decision.
      if was_on_time { continue }
    }

    run.decide()
  }

  expect run.auditor.waiting.is_empty()
}

test "the rules hold for a caller that's on time" (seed: u32) { Caller {}.run(seed) }

test "the rules hold for a caller that's often late" (seed: u32) {
  Caller { may_be_late: true }.run(seed)
}

test "the rules hold for a caller whose clock sometimes goes back" (seed: u32) {
  Caller { may_be_late: true, may_go_back: true }.run(seed)
}

// That brings many ties between workers, and batches that come due together.
test "the rules hold when many items share a deadline, on more workers" (seed: u32) {
  Caller { extra_workers: 2, deadline_step: 40 }.run(seed)
}

type SmallAllowance = Int where 1 <= it <= 12

test "the rules hold for a caller that reports" (seed: u32, allowance: SmallAllowance?) {
  Caller { has_reports: true, allowance }.run(seed)
}

// Batches that come off their plans together then often tie, and so do their items.
test "the rules hold for a caller that reports, when many items share a deadline" (
  seed: u32,
  allowance: SmallAllowance?,
) {
  Caller { extra_workers: 2, deadline_step: 40, has_reports: true, allowance }.run(seed)
}

test "the rules hold for a caller that reports, and is late or has a clock that goes back" (
  seed: u32,
  allowance: SmallAllowance?,
) {
  Caller { may_be_late: true, may_go_back: true, has_reports: true, allowance }.run(seed)
}

test "the rules hold for a caller that cancels" (seed: u32) { Caller { cancels: true }.run(seed) }

test "the rules hold for a caller that cancels items which share deadlines" (seed: u32) {
  Caller { deadline_step: 40, cancels: true }.run(seed)
}

test "the rules hold for a caller that cancels, reports, and is late or has a clock that goes back" (
  seed: u32,
  allowance: SmallAllowance?,
) {
  Caller { may_be_late: true, may_go_back: true, has_reports: true, allowance, cancels: true }.run(
    seed
  )
}

// Random traffic seldom brings a late cancel to a plan with no time to spare.
test "the rules hold for a cancel on a full plan, however late it is" (seed: u32, is_noisy: Bool) {
  var rng = random.new(seed)
  var auditor = Auditor {
    grid: if is_noisy {
      sizes.map(_ => lengths.map(_ => rng.between(3, 9)))
    } else {
      random_grid(edit rng)
    },
    percent: [10, 25, 100][rng.below(3)],
    margin: rng.below(3),
    busy_until: [0],
    allowance: none,
  }

  (start, step) = ([0, 100][rng.below(2)], [1, 10][rng.below(2)])
  arrivals = List.filled_by(24, value => Item {
    value,
    length: rng.below(10),
    deadline: moment(start + rng.between(5, 60).round_up(step)),
  })

  var batcher = auditor.new_batcher()
  _ = auditor.call(edit batcher, start, [], arrivals, is_on_time: true)
  for now in start..start + 50 by 5 {
    var (tried, audit) = (copy batcher, copy auditor)
    picked = arrivals.map(item => item.value).filter(_ => rng.chance(0.5))
    _ = audit.cancel(edit tried, now, picked)
    _ = audit.call(edit tried, now + audit.margin, [], [], is_on_time: false)
  }
}
