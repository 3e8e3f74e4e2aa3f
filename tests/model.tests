// Works out what a Batcher has to answer, by trying every choice. It counts in whole microseconds,
// and uses only the package's types and none of its code, so that one slip can't change both.
import ../batcher { Item, Planned, Reason, Rejection, Report }

pub const sizes = [1, 2, 3, 6]
pub const lengths = [2, 5, 9]
const after_every_deadline = 1_000_000

// A batch as the model sees it.
pub data Work { duration: Int, deadline: Int }

// A plan lists these by worker, and then in the order that they'll run.
pub data Group { worker: Int, items: List<Item<Int>> }

// Where a batch could go in a plan, and when the first batch that it affects would then start.
data Slot { worker: Int, index: Int, start: Int }

pub data Model {
  // The table's times, by `sizes` and then by `lengths`.
  grid: List<List<Int>>,
  percent: Int,
  margin: Int,
  busy_until: List<Int>,
  // The items that have had :no_room while some worker was up.
  crowding: List<Item<Int>> = [],
  allowance: Int?,
  // The worker of each dispatch so far, from number 1 on.
  given_to: List<Int> = [],
  ended: Set<Int> = Set(),
  down: Set<Int> = Set(),
}

// What one decision has to do.
pub data Prediction {
  ignored: List<Report>,
  rejections: List<Rejection<Int>>,
  // This still has the batches that are dispatched, each at the front of its worker's queue.
  plan: List<Group>,
  // The waiting items whose workers are down, or busy for longer than planned.
  let_down: List<Item<Int>>,
}

pub fn moment(micros: Int) -> MonotonicTime { MonotonicTime.distant_past() + micros * 1us }

pub fn micros(time: MonotonicTime) -> Int { (time - MonotonicTime.distant_past()).micros() }

fn Model.time(self, size: Int, length: Int) -> Int? {
  row = try sizes.find_where(listed => listed >= size)
  try @grid[row].get(try lengths.find_where(listed => listed >= length))
}

pub fn longest(items: [Item<Int>]) -> Int {
  items.map(item => item.length).max() else panic("a batch is empty")
}

pub fn Model.work(self, items: [Item<Int>]) -> Work {
  Work {
    duration: @time(items.size, longest(items)) else panic("a batch is beyond the table"),
    deadline: items.map(item => micros(item.deadline)).min() else panic("a batch is empty"),
  }
}

fn padding(items: [Item<Int>]) -> Int { items.sum(item => longest(items) - item.length) }

pub fn Model.pads_too_much(self, items: [Item<Int>]) -> Bool {
  padding(items) * 100 > @percent * items.size * longest(items)
}

pub fn Model.is_hopeless(self, item: Item<Int>, now: Int) -> Bool {
  not (@time(1, item.length) is some(time) and now + time <= micros(item.deadline))
}

pub fn groups(plan: [Planned<Int>]) -> List<Group> {
  plan.map(batch => Group { worker: batch.worker, items: batch.items })
}

pub fn Model.all_finish(self, queue: [Work], start: Int) -> Bool {
  var clock = start
  for work in queue {
    if clock + work.duration > work.deadline { return false }
    clock += work.duration + @margin
  }

  true
}

pub fn Model.queue(self, plan: [Group], worker: Int) -> List<Work> {
  plan.filter(batch => batch.worker == worker).map(batch => @work(batch.items))
}

fn Model.ready(self, worker: Int, now: Int) -> Int {
  if @down.has(worker) { return after_every_deadline }
  if @busy_until[worker] <= now { now } else { @busy_until[worker] + @margin }
}

// Returns the earliest start that can be left to a later call.
pub fn Model.ready_later(self, worker: Int, now: Int) -> Int {
  if @down.has(worker) { return after_every_deadline }
  max(@busy_until[worker], now + 1) + @margin
}

// Says whether a queue could have this at some place in it too.
pub fn Model.fits_in(self, queue: [Work], extra: Work, start: Int) -> Bool {
  any at in 0..=queue.size { @all_finish(queue[..at] + [extra] + queue[at..], start) }
}

fn Model.fits(self, plan: [Group], extra: Work, now: Int) -> Bool {
  any worker in 0..@busy_until.size { @fits_in(@queue(plan, worker), extra, @ready(worker, now)) }
}

// Says whether an item could be added to a planned batch, with the rest left on their workers.
fn Model.can_join(self, plan: [Group], at: Int, item: Item<Int>, now: Int) -> Bool {
  grown = plan[at].items + [item]
  if @time(grown.size, longest(grown)) is none or @pads_too_much(grown) { return false }
  @fits(plan[..at] + plan[at + 1..], @work(grown), now)
}

// Returns the padding and the time that an item would add to a batch.
fn Model.cost(self, items: [Item<Int>], item: Item<Int>) -> (Int, Int) {
  grown = items + [item]
  (padding(grown) - padding(items), @work(grown).duration - @work(items).duration)
}

// Returns the last start of a queue that isn't empty.
fn Model.last_start(self, queue: [Work]) -> Int {
  var start = queue[0].deadline
  while not @all_finish(queue, start) { start -= 1 }
  start
}

// Returns a batch's slot, in order of deadline, on the first of the workers where it and the
// batches that it pushes forward can start latest. Each worker can begin at its time in `ready`.
fn Model.best_slot(self, plan: [Group], items: [Item<Int>], ready: [Int]) -> Slot? {
  work = @work(items)
  var slots = List<Slot>()
  for worker, start in ready {
    queue = @queue(plan, worker)
    at = queue.count(other => other.deadline <= work.deadline)
    tried = queue[..at] + [work] + queue[at..]
    if not @all_finish(tried, start) { continue }

    var first = at
    while first > 0 and @last_start(tried[first - 1..]) < @last_start(queue[first - 1..]) {
      first -= 1
    }

    index = plan.count(batch => batch.worker < worker) + at
    slots.push(Slot { worker, index, start: @last_start(tried[first..]) })
  }

  slots.min_by(slot => (-slot.start, slot.worker))
}

fn Model.place(self, edit plan: List<Group>, items: [Item<Int>], now: Int) {
  ready = List.filled_by(@busy_until.size, worker => @ready(worker, now))
  best = @best_slot(plan, items, ready)
    else panic("a batch that fits anywhere fits in order of deadline")
  plan.insert(best.index, Group { worker: best.worker, items })
}

// Says whether an arrival that could only start a batch has to be turned away.
fn Model.is_crowded_out(self, plan: [Group], item: Item<Int>, now: Int) -> Bool {
  var full = List.filled(1, item)
  while @time(full.size + 1, item.length) is not none { full.push(item) }

  is_any_idle = any worker, until in @busy_until {
    until <= now and @queue(plan, worker).is_empty() and not @down.has(worker)
  }

  @crowding.any(other => now < micros(other.deadline))
    and not is_any_idle
    and not @fits(plan, @work(full), now)
}

// Gives the items their turns, and returns those that get no place.
fn Model.admit(
  edit self,
  edit plan: List<Group>,
  items: [Item<Int>],
  now: Int,
  are_arrivals: Bool,
) -> List<Rejection<Int>> {
  var rejected = List<Rejection<Int>>()
  for item in items.sorted_by(each => (each.deadline, each.length)) {
    if @is_hopeless(item, now) {
      reason: Reason = if @time(1, item.length) is none { :too_long } else { :too_late }
      rejected.push(Rejection { item, reason })
      continue
    }

    openings = List.filled_by(plan.size, at => at).filter(at => @can_join(plan, at, item, now))
    if openings.min_by(at => (@cost(plan[at].items, item), at)) is some(at) {
      grown = plan.remove(at).items + [item]
      @place(edit plan, grown, now)
    } else if not @fits(plan, @work([item]), now) {
      rejected.push(Rejection { item, reason: :no_room })
      if @down.size < @busy_until.size { @crowding.push(item) }
    } else if are_arrivals and @is_crowded_out(plan, item, now) {
      rejected.push(Rejection { item, reason: :crowded })
    } else {
      @place(edit plan, [item], now)
    }
  }

  rejected
}

fn Model.latest_dispatch(self, worker: Int) -> Int? {
  (try @given_to.find_last_where(other => other == worker)) + 1
}

pub fn Model.owes_an_end(self, worker: Int) -> Bool {
  @allowance is not none and @latest_dispatch(worker) is some(number) and not @ended.has(number)
}

fn Model.counts(self, report: Report) -> Bool {
  match report {
    :ended(number) => @given_to.get(number - 1) is some(worker)
      and @latest_dispatch(worker) == number
      and not @ended.has(number)
    :busy(worker, _) | :down(worker) | :up(worker) => 0 <= worker < @busy_until.size
  }
}

// Applies the reports and then the allowance, and returns the reports that change nothing.
fn Model.hear(edit self, reports: [Report], now: Int) -> List<Report> {
  var ignored = List<Report>()
  for report in reports {
    match report {
      _ if not @counts(report) => ignored.push(report)
      :ended(number) => {
        @ended.add(number)
        @busy_until[@given_to[number - 1]] = 0
      }

      :busy(worker, until) => @busy_until[worker] = max(@busy_until[worker], micros(until))
      :down(worker) => @down.add(worker)
      :up(worker) => @down.retain(other => other != worker)
    }
  }

  for worker in 0..@busy_until.size {
    if @busy_until[worker] <= now and @owes_an_end(worker) and @allowance is some(allowance) {
      @busy_until[worker] = now + allowance
    }
  }

  ignored
}

// Takes batches off the front of each worker's queue until the rest can finish.
pub fn Model.take_overdue(self, edit plan: List<Group>, now: Int) -> List<Group> {
  var overdue = List<Group>()
  for worker in 0..@busy_until.size {
    while not @all_finish(@queue(plan, worker), @ready(worker, now)) {
      overdue.push(plan.remove(plan.count(batch => batch.worker < worker)))
    }
  }

  overdue
}

// Moves each batch whose worker is down or busy to wherever it fits whole. Returns the items of the
// others, in the order of the plan.
fn Model.move_whole(self, edit plan: List<Group>, overdue: [Group], now: Int) -> List<Item<Int>> {
  var moved = List<Group>()
  for batch in overdue.sorted_by(each => @work(each.items).deadline) {
    if not @down.has(batch.worker) and @busy_until[batch.worker] <= now { continue }
    if not @fits(plan, @work(batch.items), now) { continue }
    @place(edit plan, batch.items, now)
    moved.push(batch)
  }

  overdue.filter(batch => not moved.has(batch)).flat_map(batch => batch.items)
}

// Moves the first batch that's due and could wait on another worker, and says whether there was
// one.
fn Model.hand_over(self, edit plan: List<Group>, now: Int) -> Bool {
  later = List.filled_by(@busy_until.size, worker => @ready_later(worker, now))
  for worker, start in later {
    if @all_finish(@queue(plan, worker), start) { continue }

    first = plan.count(batch => batch.worker < worker)
    items = plan[first].items
    best = @best_slot(plan, items, later) else continue
    _ = plan.remove(first)
    index = if best.index > first { best.index - 1 } else { best.index }
    plan.insert(index, Group { worker: best.worker, items })
    return true
  }

  false
}

// Takes a decision through its stages, up to its dispatches.
pub fn Model.predict(
  edit self,
  take plan: List<Group>,
  now: Int,
  reports: [Report],
  arrivals: [Item<Int>],
) -> Prediction {
  was_busy_until = copy @busy_until
  ignored = @hear(reports, now)
  let_down = plan
    .filter(batch => {
      @down.has(batch.worker) or @busy_until[batch.worker] > max(was_busy_until[batch.worker], now)
    })
    .flat_map(batch => batch.items)

  overdue = @take_overdue(edit plan, now)
  loose_items = @move_whole(edit plan, overdue, now)
  dropped = @admit(edit plan, loose_items, now, are_arrivals: false)
  refused = @admit(edit plan, arrivals, now, are_arrivals: true)
  while @hand_over(edit plan, now) {}
  Prediction { ignored, rejections: dropped + refused, plan, let_down }
}

// Counts a worker as busy with the next dispatch.
pub fn Model.start(edit self, worker: Int, items: [Item<Int>], now: Int) {
  @busy_until[worker] = now + @work(items).duration
  @given_to.push(worker)
}

// Returns the plan once these items have left, whether or not the rest could run. Each batch that
// shrinks goes, in its turn, after those on its worker that are due no later.
pub fn without(plan: [Group], gone: [Int]) -> List<Group> {
  var after = copy plan
  for batch in plan {
    items = batch.items.filter(item => not gone.has(item.value))
    if items == batch.items { continue }

    after.retain(other => other != batch)
    deadline = items.map(item => item.deadline).min() else continue
    at = after.count(other => {
      other.worker < batch.worker
        or (other.worker == batch.worker and other.items.any(item => item.deadline <= deadline))
    })

    after.insert(at, Group { worker: batch.worker, items })
  }

  after
}

// Says whether these items could leave without breaking a rule.
pub fn Model.may_leave(self, plan: [Group], gone: [Int], now: Int) -> Bool {
  after = without(plan, gone)
  are_batches = after.all(batch => {
    @time(batch.items.size, longest(batch.items)) is not none and not @pads_too_much(batch.items)
  })

  var punctual = copy plan
  _ = @take_overdue(edit punctual, now)
  kept = punctual.flat_map(batch => batch.items)

  // From the first batch that wasn't overdue, it's as if the worker had nothing overdue.
  are_batches and every worker, until in @busy_until {
    (was, is_now) = (@queue(punctual, worker), @queue(after, worker))
    first =
      after.filter(batch => batch.worker == worker).find_where(batch => kept.has(batch.items[0]))
    rest = is_now[(first else is_now.size)..]
    @all_finish(is_now, 0)
      and (@all_finish(rest, max(now, until) + @margin) or @all_finish(rest, @last_start(was)))
  }
}
