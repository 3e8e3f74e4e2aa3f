// What it means for a queue of jobs to start at its last moment. This is only used by proofs.
//
// Times are counted in microseconds from the clock's start, so that nothing is clamped.

import ./batch { Job }

pub spec fn ticks(time: MonotonicTime) -> Int { (time - MonotonicTime.distant_past()).micros() }

pub spec fn work(jobs: [Job], margin: Duration) -> Int {
  jobs.sum(job => job.duration.micros() + margin.micros())
}

// The last moment at which jobs can start, and all meet their deadlines with a margin between them.
pub spec fn last_moment(jobs: [Job], margin: Duration) -> Int {
  end = ticks(MonotonicTime.distant_future())
  first = jobs.first() else return end + margin.micros()
  min(ticks(first.deadline), last_moment(jobs[1..], margin) - margin.micros())
    - first.duration.micros()
}

pub spec fn all_take_time(jobs: [Job]) -> Bool {
  every job in jobs { job.duration > 0s }
}

pub proof fn last_moment_of_joined(front: [Job], back: [Job], margin: Duration) {
  require margin >= 0s, all_take_time(front), all_take_time(back)
  claim last_moment(front + back, margin)
    == min(last_moment(front, margin), last_moment(back, margin) - work(front, margin))

  if front.size > 0 { last_moment_of_joined(front[1..], back, margin) }
}
