// The terms that the claims in worker.stet are written in, and their lemmas. None of this is
// compiled.

part of worker

spec fn jobs<T: Owned>(plan: [Entry<T>]) -> [Job] { plan.map(entry => entry.batch.job) }

spec fn is_timed<T: Owned>(plan: [Entry<T>], margin: Margin) -> Bool {
  every at, entry in plan {
    ticks(entry.latest_start) == last_moment(jobs(plan)[at..], margin)
      and entry.work_before.micros() == work(jobs(plan)[..at], margin)
  }
}

pub spec fn Worker.obeys(self, times: TimeTable, max_padding: Percent) -> Bool {
  every each in @batches() { each.obeys(times, max_padding) }
}

pub spec fn Worker.with_status(self, status: Status) -> Worker<T> { Worker { ..self, status } }

pub spec fn Worker.batches(self) -> [Batch<T>] { @plan.map(entry => entry.batch) }

pub spec fn Worker.waiting_copies(self, item: Item<T>) -> Int {
  @batches().sum(each => copies(each.items, item))
}

pub spec fn Worker.overdue_count(self, now: MonotonicTime) -> Int {
  @plan.find_where(entry => entry.latest_start >= @ready_at(now)) else @plan.size
}

pub spec fn Worker.overdue(self, number: Int, now: MonotonicTime) -> [Overdue<T>] {
  worker = Size.of(number) else return []
  is_stranded = @status.is_down or now < @status.free_at
  @batches()[..@overdue_count(now)].map(batch => Overdue { batch, worker, is_stranded })
}

// The last moment at which the whole plan can start.
pub spec fn Worker.start_by(self) -> Int { last_moment(jobs(@plan), @margin) }

pub spec fn Worker.asks_at(self) -> Int {
  max(ticks(@status.free_at), @start_by() - @margin.micros())
}

// Says whether this is the last moment for the batch at `position`, and those after it.
pub spec fn Worker.must_start_by(self, position: Int, start: Int) -> Bool {
  0 <= position < @plan.size and is_last_moment(start, jobs(@plan)[position..], @margin)
}

// Says whether the plan needn't start yet, and can start a whole margin after the worker is free.
pub spec fn Worker.can_wait(self, now: MonotonicTime) -> Bool {
  @plan.is_empty()
    or (@start_by() - @margin.micros() > ticks(now)
      and @start_by() - @margin.micros() >= ticks(@status.free_at))
}

// Says whether a job at this position would meet its deadline, and so would the batches after it.
pub spec fn Worker.has_time_for(self, job: Job, position: Int, ready: MonotonicTime) -> Bool {
  0 <= position <= @plan.size
    and min(ticks(job.deadline), last_moment(jobs(@plan)[position..], @margin) - @margin.micros())
        - job.duration.micros()
        - work(jobs(@plan)[..position], @margin)
      >= ticks(ready)
}

// Says whether the plan stays in order of deadline with this one at this position.
pub spec fn Worker.is_position_for(self, deadline: MonotonicTime, position: Int) -> Bool {
  every at, other in jobs(@plan) { (at < position) == (other.deadline <= deadline) }
}

// Says whether there's an order in which the worker could finish both its plan and this job.
pub spec fn Worker.can_take(self, job: Job, now: MonotonicTime) -> Bool {
  @fits_from(ticks(@ready_at(now)), job)
}

pub spec fn Worker.fits_from(self, start: Int, job: Job) -> Bool {
  all_fit(jobs(@plan) + [job], start, @margin)
}

// Says the same, with the job in place of the batch at `position`.
pub spec fn Worker.can_swap(self, position: Int, job: Job, now: MonotonicTime) -> Bool {
  0 <= position < @plan.size
    and all_fit(jobs(@plan).without(position) + [job], ticks(@ready_at(now)), @margin)
}

// Says whether the worker could finish both its plan and this job, and leave them all to a later
// call that may be a whole margin late.
pub spec fn Worker.can_keep_waiting(self, job: Job, now: MonotonicTime) -> Bool {
  not @status.is_down
    and @fits_from(max(ticks(now) + 1, ticks(@status.free_at)) + @margin.micros(), job)
}

pub spec fn Worker.is_later_slot(self, slot: Slot, job: Job, now: MonotonicTime) -> Bool {
  ready = @ready_later(now)
  not @starts_before(ready)
    and @has_time_for(job, slot.position, ready)
    and @is_position_for(job.deadline, slot.position)
}

// Says whether the batch at `position` could take this long and no longer, if it had to meet this
// deadline too.
pub spec fn Worker.can_grow_to(
  self,
  longest: Duration,
  position: Int,
  deadline: MonotonicTime,
  now: MonotonicTime,
) -> Bool {
  @plan.get(position) is some(entry) and every job: Job {
    job.duration <= 0s
      or job.deadline != min(entry.batch.job.deadline, deadline)
      or @can_swap(position, job, now) == (job.duration <= longest)
  }
}

// How long a job at `from` could take, if it has this deadline and the batches up to `to` follow
// it.
spec fn Worker.room_ahead(
  self,
  from: Int,
  to: Int,
  deadline: MonotonicTime,
  now: MonotonicTime,
) -> Int {
  if not (0 <= from <= to <= @plan.size) { return 0 }
  min(ticks(deadline), last_moment(jobs(@plan)[from..to], @margin) - @margin.micros())
    - ticks(@ready_at(now))
    - work(jobs(@plan)[..from], @margin)
}

pub proof fn latest_starts_are_last<T: Owned>(worker: Worker<T>) {
  claim every at, entry in worker.plan { worker.must_start_by(at, ticks(entry.latest_start)) } by {
    last_moment_is_last(jobs(worker.plan)[at..], worker.margin)
  }

  claim worker.plan.is_empty() or worker.must_start_by(0, worker.start_by())
}

pub proof fn taking_allows_swapping<T: Owned>(
  worker: Worker<T>,
  position: Int,
  job: Job,
  now: MonotonicTime,
) {
  require 0 <= position < worker.plan.size, job.duration > 0s
  claim if worker.can_take(job, now) { worker.can_swap(position, job, now) } by {
    fewer_jobs_fit(jobs(worker.plan), position, job, ticks(worker.ready_at(now)), worker.margin)
  }
}

pub proof fn idle_worker_has_time<T: Owned>(worker: Worker<T>, job: Job, now: MonotonicTime) {
  require worker.is_idle(now), 0s < job.duration <= job.deadline - now
  claim worker.can_take(job, now)
}

// A job that doesn't fit in order of deadline doesn't fit anywhere.
proof fn only_one_position_to_try<T: Owned>(
  worker: Worker<T>,
  job: Job,
  position: Int,
  ready: MonotonicTime,
) {
  require not worker.starts_before(ready), job.duration > 0s
  require 0 <= position <= worker.plan.size, worker.is_position_for(job.deadline, position)
  claim worker.fits_from(ticks(ready), job) == worker.has_time_for(job, position, ready)

  all = jobs(worker.plan)
  (front, back) = (all[..position], all[position..])
  last_moment_of_joined(front, back, worker.margin)
  last_moment_of_joined(front, [job] + back, worker.margin)
  order_of_deadline_is_best(all + [job], front + ([job] + back), ticks(ready), worker.margin)
}

// A batch that moves up to `target`, in order of deadline, is limited only by the room there and by
// the batches that were behind it.
proof fn room_is_exact<T: Owned>(
  worker: Worker<T>,
  target: Int,
  position: Int,
  deadline: MonotonicTime,
  now: MonotonicTime,
) {
  require not worker.has_overdue(now), 0 <= target <= position < worker.plan.size
  require every at, other in jobs(worker.plan) {
    if at < target { other.deadline <= deadline } else { other.deadline >= deadline }
  }

  all = jobs(worker.plan)
  (margin, start) = (worker.margin, ticks(worker.ready_at(now)))
  (front, overtaken, back) = (all[..target], all[target..position], all[position + 1..])
  claim every job: Job {
    if job.duration > 0s and job.deadline == deadline {
      worker.can_swap(position, job, now)
        == (job.duration.micros() <= worker.room_ahead(target, position, deadline, now)
          and start + work(all[..position], margin) + job.duration.micros() + margin.micros()
            <= last_moment(back, margin))
    }
  } by {
    prove all == front + all[target..] and all[..position] == front + overtaken
    prove all.without(position) == front + (overtaken + back)
    last_moment_of_joined(front, all[target..], margin)
    last_moment_of_joined(overtaken, back, margin)
    last_moment_of_joined(front, [job] + (overtaken + back), margin)
    order = front + ([job] + (overtaken + back))
    order_of_deadline_is_best(all.without(position) + [job], order, start, margin)
  }
}

proof fn overtaking_one_more<T: Owned>(
  worker: Worker<T>,
  from: Int,
  to: Int,
  deadline: MonotonicTime,
  now: MonotonicTime,
) {
  require 0 <= from <= to < worker.plan.size

  all = jobs(worker.plan)
  claim worker.room_ahead(from, to + 1, deadline, now) == min(
    worker.room_ahead(from, to, deadline, now),
    ticks(all[to].deadline) - ticks(worker.ready_at(now)) - work(all[..to + 1], worker.margin),
  )

  last_moment_of_joined(all[from..to], [all[to]], worker.margin)
}
