// The terms for a whole call of batcher.stet, and those that several stages of `decide` share. None
// of this is compiled.

part of batcher

// The batcher after each stage of a call.
spec data Stages<T: Owned> {
  overdue_taken: Batcher<T>,
  moved: Batcher<T>,
  overdue_admitted: Batcher<T>,
  arrivals_admitted: Batcher<T>,
  postponed: Batcher<T>,
  // The items of the overdue batches that didn't move whole.
  loose_items: List<Item<T>>,
  // How many of the call's rejections are of overdue items.
  dropped: Int,
}

// Says whether a call sets aside the batches that can't start in time, moves the stranded ones that
// fit whole, gives a turn to each item of the rest and then to each arrival, moves the batches that
// can wait elsewhere, and dispatches only from the front of the resulting plans.
spec fn Stages.describe(
  self,
  before: Batcher<T>,
  now: MonotonicTime,
  arrivals: [Item<T>],
  decision: Decision<T>,
  after: Batcher<T>,
) -> Bool {
  rejections = decision.rejections
  0 <= @dropped <= rejections.size
    and @overdue_taken.has_lost_overdue(before, now)
    and @overdue_taken.moves_all(overdue_batches(before.workers, now), now, @loose_items, @moved)
    and @moved.admits_all(@loose_items, :overdue, now, rejections[..@dropped], @overdue_admitted)
    and @overdue_admitted.admits_all(
      arrivals,
      :arrival,
      now,
      rejections[@dropped..],
      @arrivals_admitted,
    )
    and @arrivals_admitted.postpones(now, @postponed)
    and starts_first_batches(decision.dispatches, @postponed.workers, after.workers)
}

spec fn Batcher.waiting_copies(self, item: Item<T>) -> Int {
  @workers.sum(each => each.waiting_copies(item))
}

spec fn rejected_copies<T: Owned>(rejections: [Rejection<T>], item: Item<T>) -> Int {
  rejections.count(rejection => identical(rejection.item, item))
}

spec fn dispatched_copies<T: Owned>(dispatches: [Dispatch<T>], item: Item<T>) -> Int {
  dispatches.sum(dispatch => copies(dispatch.items, item))
}

// Says whether a call at this time finds no batch overdue.
spec fn Batcher.is_on_time(self, now: MonotonicTime) -> Bool {
  every each in @workers { not each.has_overdue(now) }
}

// Says whether any call up to the margin after this time will be on time.
spec fn Batcher.is_safe_until(self, next_decision: MonotonicTime?) -> Bool {
  every each in @workers {
    every later: MonotonicTime {
      (next_decision is some(next) and later - next > each.margin) or not each.has_overdue(later)
    }
  }
}

// Says whether each plan is on a worker that's up, and can start a whole margin after that's free.
spec fn Batcher.keeps_margins(self) -> Bool {
  every each in @workers {
    each.plan.is_empty()
      or (not each.status.is_down
        and each.start_by() >= ticks(each.status.free_at) + each.margin.micros())
  }
}

proof fn safe_plans_keep_margins<T: Owned>(batcher: Batcher<T>, asked: MonotonicTime?) {
  require batcher.is_safe_until(asked)
  claim batcher.keeps_margins()

  prove every each in batcher.workers {
    each.plan.is_empty()
      or (not each.status.is_down
        and each.start_by() >= ticks(each.status.free_at) + each.margin.micros())
  } by {
    prove not each.has_overdue(MonotonicTime.distant_past())
    prove not each.has_overdue(MonotonicTime.distant_past() + each.margin)
  }
}

spec fn batch_count<T: Owned>(workers: [Worker<T>]) -> Int { workers.sum(each => each.plan.size) }

// Says whether a list has each worker's batches in turn, each with its items and its last moment.
spec fn lists_plans<T: Owned>(listed: [Planned<T>], workers: [Worker<T>]) -> Bool {
  every number, each in workers {
    every position, entry in each.plan {
      listed.get(batch_count(workers[..number]) + position) is some(planned)
        and planned.worker == number
        and identical(planned.items, entry.batch.items)
        and each.must_start_by(position, ticks(planned.latest_start))
    }
  }
}

// The items that a cancellation takes from each worker.
spec data GivenUp<T: Owned> { by_worker: List<List<Item<T>>> }

// Says whether only the plans differ.
spec fn Batcher.is_replanned(self, before: Batcher<T>) -> Bool {
  @has_workers_of(before) and @crowded_until == before.crowded_until
}

// Says whether the settings are the same, and so are the numbering and each worker's status.
spec fn Batcher.has_workers_of(self, before: Batcher<T>) -> Bool {
  @has_settings_of(before)
    and @last_dispatch == before.last_dispatch
    and every number, each in @workers { each.status == before.workers[number].status }
}

spec fn Batcher.has_settings_of(self, before: Batcher<T>) -> Bool {
  identical(@times, before.times)
    and @max_padding == before.max_padding
    and @overrun_allowance == before.overrun_allowance
    and @workers.size == before.workers.size
    and every number, each in @workers { each.margin == before.workers[number].margin }
}
