// What's known about a real worker, from the batches that it was given and the caller's reports.

pub type Report =
  | ended(dispatch: Int)                     // The batch with this number is over, however it went.
  | busy(worker: Int, until: MonotonicTime)  // It's busy at least that long.
  | down(worker: Int)                        // It can take no batch until it's reported up.
  | up(worker: Int)

pub type Allowance = Duration where it > 0s

pub data Status {
  // The worker counts as busy until then.
  free_at: MonotonicTime = MonotonicTime.distant_past(),
  // The number of its latest dispatch, unless that has been reported ended.
  unended: Int? = none,
  is_down: Bool = false,
}

// Frees the worker, and returns true, if this is the first report of its latest dispatch's end.
pub fn Status.end(edit self, dispatch: Int) -> Bool {
  if @unended != dispatch { return false }

  // This isn't `now`, or a clock that went back would find the worker busy again.
  @free_at = MonotonicTime.distant_past()
  @unended = none
  true
}

pub fn Status.keep_busy(edit self, until: MonotonicTime) { @free_at = max(@free_at, until) }

// Keeps the worker busy for a while longer, if its time is up and its batch hasn't ended.
pub fn Status.allow_for_overrun(edit self, now: MonotonicTime, allowance: Allowance) {
  if @free_at <= now and @unended is not none { @free_at = now + allowance }
}

// The rest is what the claims are written in, and isn't compiled.

pub spec fn Status.with_overrun(self, now: MonotonicTime, allowance: Allowance?) -> Status {
  extra = allowance else return self
  if now < @free_at or @unended is none { self } else { Status { ..self, free_at: now + extra } }
}

// The status of the worker with this number, once each report has had its effect in turn.
pub spec fn Status.with_reports(self, number: Int, reports: [Report]) -> Status {
  // No stale or repeated end frees a worker, or passes for the end of its latest dispatch.
  claim (result.free_at >= @free_at and result.unended == @unended)
    or (@unended is some(latest) and reports.has(:ended(latest)) and result.unended is none)

  // It's down if it was, or is reported so, and isn't reported up afterward.
  claim result.is_down == @ends_up_down(number, reports)

  last = reports.last() else return self
  before = @with_reports(number, reports[..reports.size - 1])
  if not before.is_subject_of(last, number) { return before }

  match last {
    :ended(_) => Status { ..before, free_at: MonotonicTime.distant_past(), unended: none }
    :busy(_, until) => Status { ..before, free_at: max(before.free_at, until) }
    :down(_) => Status { ..before, is_down: true }
    :up(_) => Status { ..before, is_down: false }
  }
}

pub spec fn Status.is_subject_of(self, report: Report, number: Int) -> Bool {
  match report {
    :ended(dispatch) => @unended == dispatch
    :busy(worker, _) | :down(worker) | :up(worker) => worker == number
  }
}

pub spec fn Status.ends_up_down(self, number: Int, reports: [Report]) -> Bool {
  (@is_down and not reports.any(report => report is :up(worker) and worker == number))
    or any at, report in reports {
      report is :down(worker) and worker == number and every later in at + 1..reports.size {
        not (reports[later] is :up(other) and other == number)
      }
    }
}
