// How the caller's reports, and any ends that it hasn't reported, change the workers' statuses.

part of batcher

// Applies the reports in order, and returns those that were ignored.
fn Batcher.hear_all(edit self, reports: [Report]) -> List<Report> {
  claim identical(self, (old self).with_reports(reports))
  claim result == (old self).ignored_among(reports)

  var ignored = List<Report>()
  for at, report in reports {
    invariant every number, each in old @workers {
      identical(@workers[number], each.with_status(each.status.with_reports(number, reports[..at])))
    }

    invariant ignored == (old self).ignored_among(reports[..at])

    if not @hear(report) { ignored.push(report) }
  }

  ignored
}

// Returns false if the report is ignored.
fn Batcher.hear(edit self, report: Report) -> Bool {
  claim identical(self, (old self).with_reports([report]))
  claim result == any number, each in old @workers { each.status.is_subject_of(report, number) }

  match report {
    :ended(dispatch) => {
      var counts = false
      for edit each in @workers {
        if each.status.end(dispatch) { counts = true }
      }

      return counts
    }

    :busy(number, until) => {
      edit each = @workers.get(number) else return false
      each.status.keep_busy(until)
    }

    :down(number) | :up(number) => {
      edit each = @workers.get(number) else return false
      each.status.is_down = report is :down(_)
    }
  }

  true
}

fn Batcher.allow_for_overruns(edit self, now: MonotonicTime) {
  claim identical(self, (old self).with_overruns(now))

  allowance = @overrun_allowance else return
  for edit each in @workers { each.status.allow_for_overrun(now, allowance) }
}
