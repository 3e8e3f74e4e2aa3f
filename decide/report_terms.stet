// The terms that the claims about reports are written in. None of this is compiled.

part of batcher

// The batcher once each report has had its effect in turn. Only the statuses change.
spec fn Batcher.with_reports(self, reports: [Report]) -> Batcher<T> {
  Batcher {
    ..self,
    workers: range_list(0, @workers.size).map(number => {
      @workers[number].with_status(@workers[number].status.with_reports(number, reports))
    }),
  }
}

// The reports that are about no worker when their turns come.
spec fn Batcher.ignored_among(self, reports: [Report]) -> [Report] {
  last = reports.last() else return []
  earlier = reports[..reports.size - 1]
  counts = any number, each in @workers {
    each.status.with_reports(number, earlier).is_subject_of(last, number)
  }

  if counts { @ignored_among(earlier) } else { @ignored_among(earlier) + [last] }
}

spec fn NumberedDecision.without_numbers(self) -> Decision<T> {
  Decision {
    dispatches: @dispatches.map(each => each.1),
    rejections: @rejections,
    next_decision: @next_decision,
  }
}

// The batcher once each worker that has overrun is given the allowance, if one is set.
spec fn Batcher.with_overruns(self, now: MonotonicTime) -> Batcher<T> {
  Batcher {
    ..self,
    workers: @workers.map(
      each => each.with_status(each.status.with_overrun(now, @overrun_allowance))
    ),
  }
}
