// What it means for a queue of jobs to start at its last moment. This is only used by proofs.
//
// Times are counted in microseconds from the clock's start, so that nothing is clamped.

import ./batch { Job }

// The clock's end, and also the longest Duration. A sum of Durations is clamped to this.
pub const max_ticks = 1 << 60

pub spec fn ticks(time: MonotonicTime) -> Int { (time - MonotonicTime.distant_past()).micros() }

pub spec fn work(jobs: [Job], margin: Duration) -> Int {
  jobs.sum(job => job.duration.micros() + margin.micros())
}

// The last moment at which jobs can start, and all meet their deadlines with a margin between them.
pub spec fn last_moment(jobs: [Job], margin: Duration) -> Int {
  end = ticks(MonotonicTime.distant_future())
  first = jobs.first() else return end + margin.micros()
  min(ticks(first.deadline), last_moment(jobs[1..], margin) - margin.micros())
    - first.duration.micros()
}

// Says whether jobs that run in this order from `start`, a margin apart, all meet their deadlines.
pub spec fn all_finish(jobs: [Job], start: Int, margin: Duration) -> Bool {
  first = jobs.first() else return true
  finish = start + first.duration.micros()
  finish <= ticks(first.deadline) and all_finish(jobs[1..], finish + margin.micros(), margin)
}

// Says whether jobs can start at this time, and not one microsecond later.
pub spec fn is_last_moment(start: Int, jobs: [Job], margin: Duration) -> Bool {
  all_finish(jobs, start, margin) and not all_finish(jobs, start + 1, margin)
}

// Working backward from the deadlines agrees with running the jobs forward.
pub proof fn last_moment_is_last(jobs: [Job], margin: Duration) {
  require jobs.size > 0
  claim is_last_moment(last_moment(jobs, margin), jobs, margin)

  all_finish_until_last_moment(jobs, last_moment(jobs, margin), margin)
}

pub proof fn all_finish_until_last_moment(jobs: [Job], start: Int, margin: Duration) {
  require jobs.size > 0
  claim all_finish(jobs, start, margin) == (start <= last_moment(jobs, margin))

  next = start + jobs[0].duration.micros() + margin.micros()
  if jobs.size > 1 { all_finish_until_last_moment(jobs[1..], next, margin) }
}

pub spec fn all_take_time(jobs: [Job]) -> Bool {
  every job in jobs { job.duration > 0s }
}

pub proof fn last_moment_of_joined(front: [Job], back: [Job], margin: Duration) {
  require margin >= 0s, all_take_time(front), all_take_time(back)
  claim last_moment(front + back, margin)
    == min(last_moment(front, margin), last_moment(back, margin) - work(front, margin))

  if front.size > 0 { last_moment_of_joined(front[1..], back, margin) }
}

pub proof fn removing_delays_nothing(jobs: [Job], position: Int, margin: Duration) {
  require margin >= 0s, all_take_time(jobs), 0 <= position < jobs.size
  claim last_moment(jobs.without(position), margin) >= last_moment(jobs, margin)
}

// At least as much extra work can go ahead of a later job as ahead of an earlier one.
pub proof fn slack_never_falls(jobs: [Job], earlier: Int, later: Int, margin: Duration) {
  require margin >= 0s, all_take_time(jobs), 0 <= earlier <= later <= jobs.size
  claim last_moment(jobs[earlier..], margin) - work(jobs[..earlier], margin)
    <= last_moment(jobs[later..], margin) - work(jobs[..later], margin)
}
