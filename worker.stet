// One worker's plan: the batches that it will run, and the last moment at which each can start.
//
// The plan is in order of deadline, which lets a single worker start as late as any order does.

import ./batch { Batch, Job }

pub data Entry<T: Owned> {
  batch: Batch<T>,
  // Starting any later would make this batch or a later one miss its deadline.
  latest_start: MonotonicTime,
  // The time that the earlier batches take, with their margins.
  work_before: Duration,
}

// Returns how much more work could go ahead of this entry. It never falls along a plan.
fn Entry.slack(self, ready: MonotonicTime) -> Duration { @latest_start - ready - @work_before }

pub type Worker<T: Owned> {
  // Every start may be this late. It's kept before each batch, since the delays of batches that run
  // back to back add up.
  margin: Duration,
  pub readonly free_at: MonotonicTime = MonotonicTime.distant_past(),
  pub readonly plan: List<Entry<T>> = [],
}

// A place in a plan. A batch that's put there may push earlier ones forward, and `reaches_back_to`
// is when the first of those would start, or else when the batch itself would.
pub data Slot { position: Size, reaches_back_to: MonotonicTime }

pub fn Worker.new(margin: Duration) -> Worker<T> { Worker { margin } }

// Returns the earliest start that can be counted on. A start in this very call needs no margin.
fn Worker.ready_at(self, now: MonotonicTime) -> MonotonicTime {
  if @free_at <= now { now } else { @free_at + @margin }
}

fn Worker.position_for(self, job: Job) -> Size {
  @plan.partition_point(entry => entry.batch.job.deadline <= job.deadline)
}

fn Worker.work_before(self, position: Size) -> Duration {
  if position == 0 { return 0s }
  previous = @plan[position - 1]
  previous.work_before + previous.batch.job.duration + @margin
}

// Returns how long after `ready` the worker has to be free for the entries from `position` on.
// Times are counted from `ready` because they may fall before the clock's start, and be clamped.
fn Worker.time_left(self, position: Size, ready: MonotonicTime) -> Duration {
  entry = @plan.get(position) else return MonotonicTime.distant_future() - ready
  entry.latest_start - ready - @margin
}

// Returns how long after `ready` a job can start, and still meet its deadline and the limit.
fn longest_wait(job: Job, finish_within: Duration, ready: MonotonicTime) -> Duration {
  min(job.deadline - ready, finish_within) - job.duration
}

// Returns where a job would go, or none if it or a planned batch would be late.
pub fn Worker.slot_for(self, job: Job, now: MonotonicTime) -> Slot? {
  ready = @ready_at(now)
  position = @position_for(job)
  slack = longest_wait(job, @time_left(position, ready), ready) - @work_before(position)
  if slack < 0s { return none }

  first_pushed = @plan[..position].partition_point(entry => entry.slack(ready) <= slack)
  Slot { position, reaches_back_to: ready + slack + @work_before(first_pushed) }
}

// Returns the earliest that a job of this duration could start without making a planned batch late.
pub fn Worker.first_gap(self, duration: Duration, now: MonotonicTime) -> MonotonicTime {
  ready = @ready_at(now)
  ready + @work_before(@plan.partition_point(entry => entry.slack(ready) - @margin < duration))
}

// Says whether the batch at `position` could become `job`, whose deadline is no later than its own,
// and stay on this worker. A more urgent job may move ahead of other batches.
pub fn Worker.can_grow(self, position: Size, job: Job, now: MonotonicTime) -> Bool {
  ready = @ready_at(now)
  var finish_within = @time_left(position + 1, ready), at = position
  while at > 0 and @plan[at - 1].batch.job.deadline > job.deadline {
    at -= 1
    finish_within = longest_wait(@plan[at].batch.job, finish_within, ready) - @margin
  }

  longest_wait(job, finish_within, ready) >= @work_before(at)
}

// The slot has to come from `slot_for`.
pub fn Worker.insert(edit self, slot: Slot, take batch: Batch<T>) {
  @plan.insert(slot.position, Entry { batch, latest_start: slot.reaches_back_to, work_before: 0s })
  retime(edit @plan, @margin)
}

pub fn Worker.remove(edit self, position: Size) -> Batch<T> {
  entry = @plan.remove(position)
  retime(edit @plan, @margin)
  entry.batch
}

fn retime<T: Owned>(edit plan: [Entry<T>], margin: Duration) {
  var work = 0s
  for edit entry in plan {
    entry.work_before = work
    work += entry.batch.job.duration + margin
  }

  var finish_by = MonotonicTime.distant_future()
  for at in reverse 0..plan.size {
    job = plan[at].batch.job
    plan[at].latest_start = min(job.deadline, finish_by) - job.duration
    finish_by = plan[at].latest_start - margin
  }
}

// Returns when the first batch should start, or none if nothing is planned.
pub fn Worker.due_at(self) -> MonotonicTime? {
  first = try @plan.first()
  max(@free_at, first.latest_start - @margin)
}

// Says whether it's too late to carry out the whole plan.
pub fn Worker.is_behind(self, now: MonotonicTime) -> Bool {
  @plan.first() is some(first) and first.latest_start < @ready_at(now)
}

// Takes the first batch off the plan, and counts the worker as busy with it from now.
pub fn Worker.start_next(edit self, now: MonotonicTime) -> Batch<T> {
  require not @plan.is_empty(), @free_at <= now, not @is_behind(now)

  batch = @remove(0)
  @free_at = now + batch.job.duration
  batch
}
