// What's known about a real worker, from the batches that it was given and the caller's reports.

pub type Report =
  | ended(dispatch: Int)                     // The batch with this number is over, however it went.
  | busy(worker: Int, until: MonotonicTime)  // It's busy at least that long.
  | down(worker: Int)                        // It can take no batch until it's reported up.
  | up(worker: Int)

pub type Allowance = Duration where it > 0s

pub data Status {
  // The worker counts as busy until then.
  free_at: MonotonicTime = MonotonicTime.distant_past(),
  // The number of its latest dispatch, unless that has been reported ended.
  unended: Int? = none,
  is_down: Bool = false,
}

// Frees the worker, and returns true, if this is the first report of its latest dispatch's end.
pub fn Status.end(edit self, dispatch: Int) -> Bool {
  if @unended != dispatch { return false }

  // This isn't `now`, or a clock that went back would find the worker busy again.
  @free_at = MonotonicTime.distant_past()
  @unended = none
  true
}

pub fn Status.keep_busy(edit self, until: MonotonicTime) { @free_at = max(@free_at, until) }

// Keeps the worker busy for a while longer, if its time is up and its batch hasn't ended.
pub fn Status.allow_for_overrun(edit self, now: MonotonicTime, allowance: Allowance) {
  if @free_at <= now and @unended is not none { @free_at = now + allowance }
}

// The rest is what the claims are written in, and isn't compiled.

pub spec fn Status.with_overrun(self, now: MonotonicTime, allowance: Allowance?) -> Status {
  extra = allowance else return self
  if now < @free_at or @unended is none { self } else { Status { ..self, free_at: now + extra } }
}
