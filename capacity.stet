// What it means for one worker to have time for some jobs, whatever their order. This is only used
// by proofs.

import ./batch { Job }
import ./last_moment { all_finish, all_finish_until_last_moment, all_take_time, last_moment, ticks }

// The time that the jobs which are due by `time` take, with a margin after each.
pub spec fn work_due(jobs: [Job], time: MonotonicTime, margin: Duration) -> Int {
  jobs.sum(job => if job.deadline <= time { job.duration.micros() + margin.micros() } else { 0 })
}

// Says whether the work that's due by any time fits between `start` and that time. By the lemmas
// below, that's so exactly when the jobs can all finish in some order.
pub spec fn all_fit(jobs: [Job], start: Int, margin: Duration) -> Bool {
  every time: MonotonicTime {
    work_due(jobs, time, margin) == 0
      or start + work_due(jobs, time, margin) - margin.micros() <= ticks(time)
  }
}

pub spec fn is_by_deadline(jobs: [Job]) -> Bool {
  every j in 0..jobs.size {
    every i in 0..j { jobs[i].deadline <= jobs[j].deadline }
  }
}

// If jobs don't fit, no order lets them all finish.
pub proof fn jobs_that_finish_fit(jobs: [Job], order: [Job], start: Int, margin: Duration) {
  require margin >= 0s, all_take_time(order), is_permutation(order, jobs)
  require all_finish(order, start, margin)
  claim all_fit(jobs, start, margin)

  queue_that_finishes_fits(order, start, margin)
}

// If they do fit, the order of their deadlines does.
pub proof fn order_of_deadline_is_best(jobs: [Job], order: [Job], start: Int, margin: Duration) {
  require margin >= 0s, all_take_time(order), is_permutation(order, jobs)
  require order.size > 0, is_by_deadline(order)
  claim all_fit(jobs, start, margin) == (start <= last_moment(order, margin))

  all_finish_until_last_moment(order, start, margin)
  if all_finish(order, start, margin) { queue_that_finishes_fits(order, start, margin) }
  if all_fit(order, start, margin) { sorted_queue_that_fits_finishes(order, start, margin) }
}

// Taking a job out leaves at least as much time for another.
pub proof fn fewer_jobs_fit(jobs: [Job], position: Int, extra: Job, start: Int, margin: Duration) {
  require margin >= 0s, all_take_time(jobs), extra.duration > 0s, 0 <= position < jobs.size
  require all_fit(jobs + [extra], start, margin)
  claim all_fit(jobs.without(position) + [extra], start, margin)
}

proof fn queue_that_finishes_fits(jobs: [Job], start: Int, margin: Duration) {
  require margin >= 0s, all_take_time(jobs), all_finish(jobs, start, margin)
  claim all_fit(jobs, start, margin)

  if jobs.first() is some(first) {
    queue_that_finishes_fits(jobs[1..], start + first.duration.micros() + margin.micros(), margin)
  }
}

proof fn sorted_queue_that_fits_finishes(jobs: [Job], start: Int, margin: Duration) {
  require margin >= 0s, all_take_time(jobs), is_by_deadline(jobs), all_fit(jobs, start, margin)
  claim all_finish(jobs, start, margin)

  if jobs.first() is some(first) {
    next = start + first.duration.micros() + margin.micros()
    sorted_queue_that_fits_finishes(jobs[1..], next, margin)
  }
}
