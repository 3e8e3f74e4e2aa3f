// One worker's plan: the batches that it will run, and the last moment at which each can start.
//
// The plan is in order of deadline, which lets a single worker start as late as any order does.
//
// A batch is overdue if its last moment comes before its worker is ready. That happens when a call
// is late, or the worker is down or busy for longer than planned. Last moments rise along a plan,
// so any overdue batches are at its front.

part cancel/cut_terms, cancel/cuts, worker_terms

import ./batch { Batch, Cut, Item, Job, Margin, Percent, copies, marked, uncut_keeps_all }
import ./capacity { all_fit, fewer_jobs_fit, is_by_deadline, order_of_deadline_is_best }
import ./cancel/draft {
  Booking, Draft, Rank, has_rank, is_order_of, jobs_of, leaves_time, order_decides, rank_of,
  whole_batch_can_go,
}
import ./last_moment {
  all_take_time, is_last_moment, last_moment, last_moment_is_last, last_moment_of_joined, max_ticks,
  removing_delays_nothing, slack_never_falls, ticks, work,
}
import ./status { Status }
import ./time_table { TimeTable }

pub data Entry<T: Owned> {
  batch: Batch<T>,
  // Starting any later would make this batch or a later one miss its deadline.
  latest_start: MonotonicTime,
  // The time that the earlier batches take, with their margins.
  work_before: Duration,
}

// An entry's times depend on the whole plan, so these only stand in until `retime` is called. A
// Worker's claims don't hold until then, so that can't be forgotten.
fn Entry.untimed(take batch: Batch<T>) -> Entry<T> {
  Entry { batch, latest_start: MonotonicTime.distant_past(), work_before: 0s }
}

// Returns how much more work could go ahead of this entry. It never falls along a plan.
fn Entry.slack(self, ready: MonotonicTime) -> Duration { @latest_start - ready - @work_before }

pub type Worker<T: Owned> {
  // Every start may be this late. It's kept before each batch, since the delays of batches that run
  // back to back add up.
  pub readonly margin: Margin,
  pub status: Status = Status {},
  pub readonly plan: List<Entry<T>> = [],
}
  claim last_moment(jobs(@plan), @margin) >= 0
  claim is_timed(@plan, @margin)
  claim is_by_deadline(jobs(@plan))

// Where a batch would go in one worker's plan. It may push earlier ones forward, and
// `reaches_back_to` is when the first of those would start, or else when it would itself.
pub data Slot { position: Size, reaches_back_to: MonotonicTime }

// A batch that has come off the plan of the worker with this number. It's stranded if that worker
// is down or counts as busy, and otherwise the call was too late for it.
pub data Overdue<T: Owned> { batch: Batch<T>, worker: Int, is_stranded: Bool }

pub fn Worker.new(margin: Margin) -> Worker<T> { Worker { margin } }

// Returns the earliest start that can be counted on. A start in this very call needs no margin.
// A worker that's down is never ready, so it has room for nothing, and its whole plan is overdue.
pub fn Worker.ready_at(self, now: MonotonicTime) -> MonotonicTime {
  // The claims about room are written in terms of this, so a slip here would change them too.
  claim if @status.is_down {
    result == MonotonicTime.distant_future()
  } else if @status.free_at <= now {
    result == now
  } else {
    ticks(result)
      == min(ticks(@status.free_at) + @margin.micros(), ticks(MonotonicTime.distant_future()))
  }

  if @status.is_down { return MonotonicTime.distant_future() }
  if @status.free_at <= now { now } else { @status.free_at + @margin }
}

// Returns the earliest start that can be counted on if it's left to a later call.
pub fn Worker.ready_later(self, now: MonotonicTime) -> MonotonicTime {
  if @status.is_down { return MonotonicTime.distant_future() }
  max(now + 1us, @status.free_at) + @margin
}

fn Worker.position_for(self, deadline: MonotonicTime) -> Size {
  claim result <= @plan.size and @is_position_for(deadline, result)

  @plan.partition_point(entry => entry.batch.job.deadline <= deadline)
}

fn Worker.work_before(self, position: Size) -> Duration {
  proved require position <= @plan.size
  claim result.micros() == min(work(jobs(@plan)[..position], @margin), max_ticks)

  if position == 0 { return 0s }
  previous = @plan[position - 1]
  previous.work_before + previous.batch.job.duration + @margin
}

// Returns how long after `ready` the worker has to be free for the entries from `position` on.
// Times are counted from `ready` because they may fall before the clock's start, and be clamped.
fn Worker.time_left(self, position: Size, ready: MonotonicTime) -> Duration {
  entry = @plan.get(position) else return MonotonicTime.distant_future() - ready
  entry.latest_start - ready - @margin
}

// Returns where a job would go, or none if it or a planned batch would be late.
pub fn Worker.slot_for(self, job: Job, now: MonotonicTime) -> Slot? {
  claim if result is some(slot) and job.duration > 0s {
    @has_time_for(job, slot.position, @ready_at(now))
  }

  claim if result is some(slot) { @is_position_for(job.deadline, slot.position) }
  claim if not @has_overdue(now) and job.duration > 0s {
    (result is not none) == @can_take(job, now)
  }

  @slot_from(job, @ready_at(now))
}

// Returns where a job would go, or none unless it and the whole plan could wait for a later call.
pub fn Worker.later_slot_for(self, job: Job, now: MonotonicTime) -> Slot? {
  proved require job.duration > 0s
  claim (result is not none) == @can_keep_waiting(job, now)
  claim if result is some(slot) { @is_later_slot(slot, job, now) }

  ready = @ready_later(now)
  if @starts_before(ready) {
    proof order_of_deadline_is_best(jobs(@plan), jobs(@plan), ticks(ready), @margin)
    return none
  }

  @slot_from(job, ready)
}

// Returns where a job would go if nothing could start before `ready`.
fn Worker.slot_from(self, job: Job, ready: MonotonicTime) -> Slot? {
  claim if result is some(slot) and job.duration > 0s { @has_time_for(job, slot.position, ready) }
  claim if result is some(slot) { @is_position_for(job.deadline, slot.position) }
  claim if not @starts_before(ready) and job.duration > 0s {
    (result is not none) == @fits_from(ticks(ready), job)
  } by {
    only_one_position_to_try(self, job, @position_for(job.deadline), ready)
  }

  position = @position_for(job.deadline)
  finish_within = min(job.deadline - ready, @time_left(position, ready))
  slack = finish_within - job.duration - @work_before(position)
  if slack < 0s { return none }

  first_pushed = @plan[..position].partition_point(entry => entry.slack(ready) <= slack)
  Slot { position, reaches_back_to: ready + slack + @work_before(first_pushed) }
}

// Returns the earliest that a job of this duration could start without making a planned batch late.
pub fn Worker.first_gap(self, duration: Duration, now: MonotonicTime) -> MonotonicTime {
  proved require not @has_overdue(now), duration > 0s
  claim every job: Job {
    if job.duration >= duration and @can_take(job, now) { job.deadline - result >= job.duration }
  }

  ready = @ready_at(now)
  gap = @plan.partition_point(entry => entry.slack(ready) - @margin < duration)

  // Such a job's position has enough slack, and none before the gap has.
  prove every job: Job {
    if job.duration >= duration and @can_take(job, now) {
      ticks(job.deadline) - job.duration.micros()
        >= ticks(ready) + work(jobs(@plan)[..gap], @margin)
    }
  } by {
    position = @position_for(job.deadline)
    only_one_position_to_try(self, job, position, ready)
    if position < gap {
      slack_never_falls(jobs(@plan), position, gap - 1, @margin)
      slack_never_falls(jobs(@plan), 0, gap - 1, @margin)
    } else {
      prove work(jobs(@plan)[..gap], @margin) <= work(jobs(@plan)[..position], @margin)
    }
  }

  ready + @work_before(gap)
}

// Returns the longest that each planned batch could take and stay on this worker, if it had to meet
// this deadline too. One that gets more urgent overtakes the batches that are then less urgent.
pub fn Worker.room_to_grow(self, deadline: MonotonicTime, now: MonotonicTime) -> List<Duration> {
  proved require not @has_overdue(now)
  claim result.size == @plan.size
  claim every position, longest in result { @can_grow_to(longest, position, deadline, now) }

  ready = @ready_at(now)
  first_later = @position_for(deadline)
  spec all = jobs(@plan)

  // This is the room for a batch that moves up to `first_later`, ahead of all those seen since.
  var room_ahead = deadline - ready - @work_before(first_later)
  var rooms = List<Duration>()
  rooms.reserve(@plan.size)
  for position, entry in @plan {
    invariant rooms.size == position
    invariant every at, longest in rooms { @can_grow_to(longest, at, deadline, now) }
    invariant if first_later < @plan.size {
      max(room_ahead.micros(), 0)
        == max(@room_ahead(first_later, max(first_later, position), deadline, now), 0)
    }

    job = entry.batch.job
    room_in_place = job.deadline - ready - entry.work_before
    room_behind = @time_left(position + 1, ready) - entry.work_before
    proof slack_never_falls(all, 0, position, @margin)
    if position < first_later {
      proof room_is_exact(self, position, position, job.deadline, now)
      rooms.push(min(room_in_place, room_behind))
    } else {
      proof room_is_exact(self, first_later, position, deadline, now)
      proof overtaking_one_more(self, first_later, position, deadline, now)
      rooms.push(min(room_ahead, room_behind))
      room_ahead = min(room_ahead, room_in_place - job.duration - @margin)
    }
  }

  rooms
}

// Adds a batch at a slot that was found for it, with the worker ready at this time.
pub fn Worker.insert(edit self, slot: Slot, take batch: Batch<T>, ready: ProofOnly<MonotonicTime>) {
  proved require @has_time_for(batch.job, slot.position, ready)
  proved require @is_position_for(batch.job.deadline, slot.position)
  claim identical(
    @batches(),
    (old self).batches()[..slot.position] + [old batch] + (old self).batches()[slot.position..],
  )
  claim every item: Item<T> {
    @waiting_copies(item) == (old self).waiting_copies(item) + copies(old batch.items, item)
  }

  // It makes no room for anything else.
  claim every other: Job {
    every start: Int {
      if other.duration > 0s and @fits_from(start, other) { (old self).fits_from(start, other) }
    }
  } by {
    fewer_jobs_fit(jobs(@plan), slot.position, other, start, @margin)
  }

  claim if not (old self).starts_before(ready) { not @starts_before(ready) }
  claim @status == old @status and @margin == old @margin

  spec front = jobs(@plan)[..slot.position]
  spec back = jobs(@plan)[slot.position..]
  spec job = batch.job
  proof last_moment_of_joined(front, back, @margin)
  proof last_moment_of_joined(front, [job] + back, @margin)
  @plan.insert(slot.position, Entry<T>.untimed(batch))
  prove jobs(@plan) == front + ([job] + back)
  retime(edit @plan, @margin)
}

pub fn Worker.remove(edit self, position: Size) -> Batch<T> {
  proved require position < @plan.size
  claim identical(result, (old @plan)[position].batch)
    and identical(@batches(), (old self).batches().without(position))
  claim every item: Item<T> {
    (old self).waiting_copies(item) == @waiting_copies(item) + copies(result.items, item)
  }

  claim @start_by() >= (old self).start_by()
  claim every job: Job {
    every now: MonotonicTime {
      @can_take(job, now) == (old self).can_swap(position, job, now)
    }
  }

  claim if position == 0 {
    @start_by() >= (old self).start_by() + result.job.duration.micros() + @margin.micros()
  }

  claim @status == old @status and @margin == old @margin

  spec before = jobs(@plan)
  entry = @plan.remove(position)
  prove jobs(@plan) == before.without(position)
  proof removing_delays_nothing(before, position, @margin)
  retime(edit @plan, @margin)
  entry.batch
}

// Works out each entry's `work_before` and `latest_start` again, after the plan has changed.
fn retime<T: Owned>(edit plan: [Entry<T>], margin: Margin) {
  proved require last_moment(jobs(plan), margin) >= 0
  claim is_timed(plan, margin)
  claim every at, entry in plan { identical(entry.batch, (old plan)[at].batch) }
  claim jobs(plan) == jobs(old plan)

  spec all = jobs(plan)
  prove every at in 0..all.size {
    0 <= work(all[..at], margin) <= last_moment(all[at..], margin) <= max_ticks
  } by {
    // The whole plan can start, so each batch's last moment leaves time for the work before it.
    last_moment_of_joined(all[..at], all[at..], margin)
  }

  var total = 0s
  for at in 0..plan.size {
    invariant total.micros() == min(work(all[..at], margin), max_ticks)

    // The prover can find this one by itself, but it says what the loop is for.
    invariant every i in 0..at { plan[i].work_before.micros() == work(all[..i], margin) }

    plan[at].work_before = total
    total += plan[at].batch.job.duration + margin
  }

  var finish_by = MonotonicTime.distant_future()
  for at in reverse 0..plan.size {
    invariant every i, entry in plan { entry.work_before.micros() == work(all[..i], margin) }
    invariant ticks(finish_by) == max(last_moment(all[at..], margin) - margin.micros(), 0)
    invariant every i in at..plan.size {
      ticks(plan[i].latest_start) == last_moment(all[i..], margin)
    }

    job = plan[at].batch.job
    plan[at].latest_start = min(job.deadline, finish_by) - job.duration
    finish_by = plan[at].latest_start - margin
  }

  prove jobs(plan) == all
}

// Returns when the first batch should start, or none if nothing is planned.
pub fn Worker.due_at(self) -> MonotonicTime? {
  claim (result is none) == @plan.is_empty()
  claim if result is some(due) {
    ticks(due) == max(ticks(@status.free_at), @start_by() - @margin.micros())
  }

  first = try @plan.first()
  max(@status.free_at, first.latest_start - @margin)
}

// Says whether the worker is up, and has nothing running and nothing planned.
pub fn Worker.is_idle(self, now: MonotonicTime) -> Bool {
  @plan.is_empty() and @status.free_at <= now and not @status.is_down
}

pub fn Worker.is_due(self, now: MonotonicTime) -> Bool { @due_at() is some(due) and due <= now }

// Says whether any batch is overdue, so that it's too late to carry out the whole plan.
pub fn Worker.has_overdue(self, now: MonotonicTime) -> Bool {
  claim result == (@start_by() < ticks(@ready_at(now)))

  @starts_before(@ready_at(now))
}

// Says whether the plan has to start before this time.
fn Worker.starts_before(self, time: MonotonicTime) -> Bool {
  claim result == (@start_by() < ticks(time))

  @plan.first() is some(first) and first.latest_start < time
}

// Returns the position of the first batch that isn't overdue, or else the plan's size.
fn Worker.first_in_time(self, now: MonotonicTime) -> Size {
  claim result == @overdue_count(now)

  ready = @ready_at(now)
  @plan.find_where(entry => entry.latest_start >= ready) else @plan.size
}

// Takes the overdue batches off the plan, and leaves one that can still be carried out.
pub fn Worker.take_overdue(edit self, worker: Size, now: MonotonicTime) -> List<Overdue<T>> {
  claim not @has_overdue(now)
  claim identical(result, (old self).overdue(worker, now))
    and identical(@batches(), (old self).batches()[(old self).overdue_count(now)..])
  claim if not (old self).has_overdue(now) { result.is_empty() }
  claim every item: Item<T> {
    (old self).waiting_copies(item)
      == @waiting_copies(item) + result.sum(each => copies(each.batch.items, item))
  }

  claim every each in @batches() {
    any before in (old self).batches() { identical(each, before) }
  }

  claim @status == old @status and @margin == old @margin

  if not @has_overdue(now) { return [] }

  // They all go at once, since each `remove` would take a pass over the plan.
  first_kept = @first_in_time(now)
  var front = replace(edit @plan, [])
  @plan = front.split_off(first_kept)
  prove jobs(@plan) == jobs(old @plan)[first_kept..]
  retime(edit @plan, @margin)

  is_stranded = @status.is_down or @status.free_at > now
  var overdue = List<Overdue<T>>()
  for at, entry in take front {
    invariant identical(overdue, (old self).overdue(worker, now)[..at])

    overdue.push(Overdue { batch: entry.batch, worker, is_stranded })
  }

  overdue
}

// Takes the first batch off the plan, and counts the worker as busy with that dispatch from now.
pub fn Worker.start_next(edit self, number: Int, now: MonotonicTime) -> Batch<T> {
  proved require not @plan.is_empty(), @status.free_at <= now, not @has_overdue(now)
  claim identical(result, (old @plan)[0].batch) and identical(@batches(), (old self).batches()[1..])
  claim @status.free_at - now == result.job.duration and @status.free_at <= result.job.deadline
  claim @status.unended == number and not @status.is_down and not old @status.is_down
  claim @margin == old @margin
  claim @can_wait(now)
  claim (old self).start_by()
    == min(ticks(result.job.deadline), @start_by() - @margin.micros())
      - result.job.duration.micros()

  batch = @remove(0)
  @status.free_at = now + batch.job.duration
  @status.unended = number
  batch
}
