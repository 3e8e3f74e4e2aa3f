// The terms that the claims in batcher.stet are written in. None of this is compiled.

part of batcher

// Says whether a batch that starts now meets all its deadlines by the table, with no more padding
// than is allowed.
spec fn is_sound<T: Owned>(
  dispatch: Dispatch<T>,
  now: MonotonicTime,
  times: TimeTable,
  max_padding: Percent,
) -> Bool {
  times.time(dispatch.items.size, dispatch.padded_length) == dispatch.finishes_at - now
    and (every item in dispatch.items { dispatch.finishes_at <= item.deadline })
    and is_padded_to(dispatch.items, dispatch.padded_length)
    and pads_within(dispatch.items, dispatch.padded_length, max_padding)
}

spec fn can_finish_alone<T: Owned>(item: Item<T>, now: MonotonicTime, times: TimeTable) -> Bool {
  times.time(1, item.length) is some(time) and time <= item.deadline - now
}

// Says whether every item that can't finish even alone was rejected.
spec fn rejects_hopeless<T: Owned>(
  rejections: [Rejection<T>],
  items: [Item<T>],
  now: MonotonicTime,
  times: TimeTable,
) -> Bool {
  every item in items {
    can_finish_alone(item, now, times)
      or any rejection in rejections { identical(rejection.item, item) }
  }
}

spec fn Rejection.has_true_reason(self, now: MonotonicTime, times: TimeTable) -> Bool {
  (@reason == :too_long) == (times.time(1, @item.length) is none)
    and (@reason is :no_room | :crowded) == can_finish_alone(@item, now, times)
}

spec fn lacked_room<T: Owned>(rejections: [Rejection<T>]) -> Bool {
  any rejection in rejections { rejection.reason is :no_room | :crowded }
}

// Says whether the batcher is crowded just when it was before, and until the deadline of each of
// these items that had :no_room while some worker was up.
spec fn Batcher.is_crowded_by(self, rejections: [Rejection<T>], before: Batcher<T>) -> Bool {
  every time: MonotonicTime {
    @is_crowded(time)
      == (before.is_crowded(time) or any rejection in rejections {
        rejection.reason == :no_room and time < rejection.item.deadline and before.has_worker_up()
      })
  }
}

spec fn Batcher.has_worker_up(self) -> Bool {
  any each in @workers { not each.status.is_down }
}

spec fn Batcher.idle_workers(self, now: MonotonicTime) -> Int {
  @workers.count(each => each.is_idle(now))
}

spec fn Batcher.waiting_copies(self, item: Item<T>) -> Int {
  @workers.sum(each => each.waiting_copies(item))
}

spec fn Batcher.has_gained(self, gained: Item<T>, before: Batcher<T>) -> Bool {
  every item: Item<T> {
    @waiting_copies(item) == before.waiting_copies(item) + copies([gained], item)
  }
}

spec fn rejected_copies<T: Owned>(rejections: [Rejection<T>], item: Item<T>) -> Int {
  rejections.count(rejection => identical(rejection.item, item))
}

spec fn overdue_copies<T: Owned>(overdue: [Overdue<T>], item: Item<T>) -> Int {
  overdue.sum(each => copies(each.batch.items, item))
}

spec fn dispatched_copies<T: Owned>(dispatches: [Dispatch<T>], item: Item<T>) -> Int {
  dispatches.sum(dispatch => copies(dispatch.items, item))
}

// Says whether only workers that were up and free were given batches, one each, and are busy until
// those finish, and the other workers' statuses are as they were.
spec fn keeps_workers_apart<T: Owned>(
  dispatches: [Dispatch<T>],
  now: MonotonicTime,
  before: [Worker<T>],
  after: [Worker<T>],
) -> Bool {
  before.size == after.size
    and (every j in 0..dispatches.size {
      every i in 0..j { dispatches[i].worker < dispatches[j].worker }
    })
    and (every dispatch in dispatches {
      dispatch.worker < before.size
        and before[dispatch.worker].status.free_at <= now
        and not before[dispatch.worker].status.is_down
        and after[dispatch.worker].status.free_at == dispatch.finishes_at
        and after[dispatch.worker].status.unended is not none
    })
    and every number in 0..before.size {
      after[number].status.free_at >= before[number].status.free_at
        and after[number].status.is_down == before[number].status.is_down
        and (after[number].status == before[number].status
          or any dispatch in dispatches { dispatch.worker == number })
    }
}

// Says whether the dispatches take the next numbers, unless those run out, and their workers keep
// them.
spec fn Batcher.has_numbered(self, dispatches: [Dispatch<T>], last: Int) -> Bool {
  last + dispatches.size > Int.max_value()
    or (@last_dispatch == last + dispatches.size and every at, dispatch in dispatches {
      @workers.get(dispatch.worker)?.status.unended is some(number) and number == last + at + 1
    })
}

// The batcher once each report has had its effect in turn. Only the statuses change.
spec fn Batcher.with_reports(self, reports: [Report]) -> Batcher<T> {
  Batcher {
    ..self,
    workers: range_list(0, @workers.size).map(number => {
      @workers[number].with_status(@workers[number].status.with_reports(number, reports))
    }),
  }
}

// The reports that are about no worker when their turns come.
spec fn Batcher.ignored_among(self, reports: [Report]) -> [Report] {
  last = reports.last() else return []
  earlier = reports[..reports.size - 1]
  counts = any number, each in @workers {
    each.status.with_reports(number, earlier).is_subject_of(last, number)
  }

  if counts { @ignored_among(earlier) } else { @ignored_among(earlier) + [last] }
}

spec fn NumberedDecision.without_numbers(self) -> Decision<T> {
  Decision {
    dispatches: @dispatches.map(each => each.1),
    rejections: @rejections,
    next_decision: @next_decision,
  }
}

// The batcher once each worker that has overrun is given the allowance, if one is set.
spec fn Batcher.with_overruns(self, now: MonotonicTime) -> Batcher<T> {
  Batcher {
    ..self,
    workers: @workers.map(
      each => each.with_status(each.status.with_overrun(now, @overrun_allowance))
    ),
  }
}

// Says whether an item is waiting for a worker that can no longer start its whole plan in time.
spec fn Batcher.is_held_up(self, item: Item<T>, now: MonotonicTime) -> Bool {
  any each in @workers { each.is_behind(now) and each.waiting_copies(item) > 0 }
}

spec fn Batcher.is_on_time(self, now: MonotonicTime) -> Bool {
  every each in @workers { not each.is_behind(now) }
}

// Says whether any call up to the margin after this time will be on time.
spec fn Batcher.is_safe_until(self, next_decision: MonotonicTime?) -> Bool {
  every each in @workers {
    every later: MonotonicTime {
      (next_decision is some(next) and later - next > each.margin) or not each.is_behind(later)
    }
  }
}

// Says whether each plan is on a worker that's up, and can start a whole margin after that's free.
spec fn Batcher.keeps_margins(self) -> Bool {
  every each in @workers {
    each.plan.is_empty()
      or (not each.status.is_down
        and each.start_by() >= ticks(each.status.free_at) + each.margin.micros())
  }
}

proof fn safe_plans_keep_margins<T: Owned>(batcher: Batcher<T>, asked: MonotonicTime?) {
  require batcher.is_safe_until(asked)
  claim batcher.keeps_margins()

  prove every each in batcher.workers {
    each.plan.is_empty()
      or (not each.status.is_down
        and each.start_by() >= ticks(each.status.free_at) + each.margin.micros())
  } by {
    prove not each.is_behind(MonotonicTime.distant_past())
    prove not each.is_behind(MonotonicTime.distant_past() + each.margin)
  }
}

spec fn are_among<T: Owned>(rejections: [Rejection<T>], items: [Item<T>]) -> Bool {
  every rejection in rejections {
    any item in items { identical(item, rejection.item) }
  }
}

// Says whether delaying a batch by more than the margin would make it late.
spec fn is_pressing<T: Owned>(dispatch: Dispatch<T>, margin: Margin) -> Bool {
  any item in dispatch.items { item.deadline - dispatch.finishes_at <= margin }
}

// Says whether that delay would either make it late, or leave less than the margin before the rest
// of its worker's plan.
spec fn could_not_wait<T: Owned>(dispatch: Dispatch<T>, after: Worker<T>) -> Bool {
  is_pressing(dispatch, after.margin)
    or (not after.plan.is_empty()
      and after.start_by() - ticks(dispatch.finishes_at) <= 2 * after.margin.micros())
}

// Says whether none of the batches could have waited on a worker that was given no batch.
spec fn could_not_move<T: Owned>(
  dispatches: [Dispatch<T>],
  now: MonotonicTime,
  after: [Worker<T>],
) -> Bool {
  every dispatch in dispatches {
    every number, each in after {
      (any other in dispatches { other.worker == number })
        or (job_of(dispatch, now) is some(job) and not each.can_keep_waiting(job, now))
    }
  }
}

proof fn idle_worker_leaves_only_pressing<T: Owned>(
  dispatches: [Dispatch<T>],
  now: MonotonicTime,
  after: [Worker<T>],
) {
  require could_not_move(dispatches, now, after)
  require every dispatch in dispatches {
    dispatch.worker < after.size
      and now < dispatch.finishes_at == after[dispatch.worker].status.free_at
  }

  claim every dispatch in dispatches {
    every each in after { not each.is_idle(now) or is_pressing(dispatch, each.margin) }
  }
}

spec fn was_due<T: Owned>(dispatch: Dispatch<T>, now: MonotonicTime, before: Worker<T>) -> Bool {
  before.is_due(now) and job_of(dispatch, now) == before.plan[0].batch.job
}

spec fn job_of<T: Owned>(dispatch: Dispatch<T>, now: MonotonicTime) -> Job? {
  deadline = try dispatch.items.map(item => item.deadline).min()
  Job { duration: dispatch.finishes_at - now, deadline }
}

spec fn batch_count<T: Owned>(workers: [Worker<T>]) -> Int { workers.sum(each => each.plan.size) }

// Says whether a list has each worker's batches in turn, each with its items and its last moment.
spec fn lists_plans<T: Owned>(listed: [Planned<T>], workers: [Worker<T>]) -> Bool {
  every number, each in workers {
    every position, entry in each.plan {
      listed.get(batch_count(workers[..number]) + position) is some(planned)
        and planned.worker == number
        and identical(planned.items, entry.batch.items)
        and each.must_start_by(position, ticks(planned.latest_start))
    }
  }
}

// The items that a cancellation takes from each worker.
spec data GivenUp<T: Owned> { by_worker: List<List<Item<T>>> }

// Says whether only the plans differ.
spec fn Batcher.is_replanned(self, before: Batcher<T>) -> Bool {
  @has_workers_of(before) and @crowded_until == before.crowded_until
}

// Says whether the settings are the same, and so are the numbering and each worker's status.
spec fn Batcher.has_workers_of(self, before: Batcher<T>) -> Bool {
  @has_settings_of(before)
    and @last_dispatch == before.last_dispatch
    and every number, each in @workers { each.status == before.workers[number].status }
}

spec fn Batcher.has_settings_of(self, before: Batcher<T>) -> Bool {
  identical(@times, before.times)
    and @max_padding == before.max_padding
    and @overrun_allowance == before.overrun_allowance
    and @workers.size == before.workers.size
    and every number, each in @workers { each.margin == before.workers[number].margin }
}
