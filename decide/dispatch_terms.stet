// The terms that the claims about dispatches are written in. None of this is compiled.

part of batcher

// Says whether a batch that starts now meets all its deadlines by the table, with no more padding
// than is allowed.
spec fn is_sound<T: Owned>(
  dispatch: Dispatch<T>,
  now: MonotonicTime,
  times: TimeTable,
  max_padding: Percent,
) -> Bool {
  times.time(dispatch.items.size, dispatch.padded_length) == dispatch.finishes_at - now
    and (every item in dispatch.items { dispatch.finishes_at <= item.deadline })
    and is_padded_to(dispatch.items, dispatch.padded_length)
    and pads_within(dispatch.items, dispatch.padded_length, max_padding)
}

// Says whether only workers that were up and free were given batches, one each, and are busy until
// those finish, and the other workers' statuses are as they were.
spec fn keeps_workers_apart<T: Owned>(
  dispatches: [Dispatch<T>],
  now: MonotonicTime,
  before: [Worker<T>],
  after: [Worker<T>],
) -> Bool {
  before.size == after.size
    and (every j in 0..dispatches.size {
      every i in 0..j { dispatches[i].worker < dispatches[j].worker }
    })
    and (every dispatch in dispatches {
      dispatch.worker < before.size
        and before[dispatch.worker].status.free_at <= now
        and not before[dispatch.worker].status.is_down
        and after[dispatch.worker].status.free_at == dispatch.finishes_at
        and after[dispatch.worker].status.unended is not none
    })
    and every number in 0..before.size {
      after[number].status.free_at >= before[number].status.free_at
        and after[number].status.is_down == before[number].status.is_down
        and (after[number].status == before[number].status
          or any dispatch in dispatches { dispatch.worker == number })
    }
}

// Says whether the dispatches take the next numbers, unless those run out, and their workers keep
// them.
spec fn Batcher.has_numbered(self, dispatches: [Dispatch<T>], last: Int) -> Bool {
  last + dispatches.size > Int.max_value()
    or (@last_dispatch == last + dispatches.size and every at, dispatch in dispatches {
      @workers.get(dispatch.worker)?.status.unended is some(number) and number == last + at + 1
    })
}

// Says whether each dispatch was its worker's first batch, and no other batch has changed.
spec fn starts_first_batches<T: Owned>(
  dispatches: [Dispatch<T>],
  before: [Worker<T>],
  after: [Worker<T>],
) -> Bool {
  before.size == after.size
    and (every dispatch in dispatches {
      before.get(dispatch.worker) is some(worker)
        and worker.batches().first() is some(first)
        and identical(dispatch.items, first.items)
        and identical(after[dispatch.worker].batches(), worker.batches()[1..])
    })
    and every number, each in before {
      identical(after[number], each) or any dispatch in dispatches { dispatch.worker == number }
    }
}

// Says whether delaying a batch by more than the margin would make it late.
spec fn is_pressing<T: Owned>(dispatch: Dispatch<T>, margin: Margin) -> Bool {
  any item in dispatch.items { item.deadline - dispatch.finishes_at <= margin }
}

// Says whether that delay would either make it late, or leave less than the margin before the rest
// of its worker's plan.
spec fn could_not_wait<T: Owned>(dispatch: Dispatch<T>, after: Worker<T>) -> Bool {
  is_pressing(dispatch, after.margin)
    or (not after.plan.is_empty()
      and after.start_by() - ticks(dispatch.finishes_at) <= 2 * after.margin.micros())
}

// Says whether none of the batches could have waited on a worker that was given no batch.
spec fn could_not_move<T: Owned>(
  dispatches: [Dispatch<T>],
  now: MonotonicTime,
  after: [Worker<T>],
) -> Bool {
  every dispatch in dispatches {
    every number, each in after {
      (any other in dispatches { other.worker == number })
        or (job_of(dispatch, now) is some(job) and not each.can_keep_waiting(job, now))
    }
  }
}

spec fn was_due<T: Owned>(dispatch: Dispatch<T>, now: MonotonicTime, before: Worker<T>) -> Bool {
  before.is_due(now) and job_of(dispatch, now) == before.plan[0].batch.job
}

spec fn job_of<T: Owned>(dispatch: Dispatch<T>, now: MonotonicTime) -> Job? {
  deadline = try dispatch.items.map(item => item.deadline).min()
  Job { duration: dispatch.finishes_at - now, deadline }
}

proof fn idle_worker_leaves_only_pressing<T: Owned>(
  dispatches: [Dispatch<T>],
  now: MonotonicTime,
  after: [Worker<T>],
) {
  require could_not_move(dispatches, now, after)
  require every dispatch in dispatches {
    dispatch.worker < after.size
      and now < dispatch.finishes_at == after[dispatch.worker].status.free_at
  }

  claim every dispatch in dispatches {
    every each in after { not each.is_idle(now) or is_pressing(dispatch, each.margin) }
  }
}
