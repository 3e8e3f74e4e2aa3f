// Starts the batches that are due, and works out when the next will be.

part of batcher

fn Batcher.start_due(edit self, now: MonotonicTime) -> List<Dispatch<T>> {
  proved require @is_on_time(now)
  claim every dispatch in result { is_sound(dispatch, now, @times, @max_padding) }
  claim keeps_workers_apart(result, now, old @workers, @workers)
  claim @has_numbered(result, old @last_dispatch)
  claim @has_settings_of(old self)
  claim every item: Item<T> {
    (old self).waiting_copies(item) == @waiting_copies(item) + dispatched_copies(result, item)
  }

  claim every each in @workers { each.can_wait(now) }
  claim @keeps_margins()
  claim starts_first_batches(result, old @workers, @workers)
  claim every dispatch in result { could_not_wait(dispatch, @workers[dispatch.worker]) }
  claim every dispatch in result { was_due(dispatch, now, (old @workers)[dispatch.worker]) }

  var dispatches = List<Dispatch<T>>()
  for number, edit each in @workers {
    // The prover can find these by itself, but slowly.
    invariant @has_settings_of(old self)
    invariant every i in number..@workers.size { identical(@workers[i], (old @workers)[i]) }
    invariant every i in 0..number { @workers[i].can_wait(now) }
    invariant every dispatch in dispatches {
      dispatch.worker < number
        and is_sound(dispatch, now, @times, @max_padding)
        and could_not_wait(dispatch, @workers[dispatch.worker])
        and was_due(dispatch, now, (old @workers)[dispatch.worker])
    }

    invariant keeps_workers_apart(dispatches, now, old @workers, @workers)
    invariant @has_numbered(dispatches, old @last_dispatch)
    invariant starts_first_batches(dispatches, old @workers, @workers)

    if not each.is_due(now) { continue }

    @last_dispatch = number_after(@last_dispatch)
    started = each.start_next(@last_dispatch, now)
    dispatches.push(Dispatch {
      worker: number,
      padded_length: started.padded_length,
      finishes_at: each.status.free_at,
      items: started.into_items(),
    })
  }

  dispatches
}

fn Batcher.next_decision(self) -> MonotonicTime? {
  claim if @keeps_margins() { @is_safe_until(result) }
  claim (result is none) == every each in @workers { each.plan.is_empty() }
  claim if result is some(next) {
    (any each in @workers { each.due_at() == next }) and every each in @workers {
      if each.due_at() is some(due) { next <= due }
    }
  }

  @workers.filter_map(each => each.due_at()).min()
}

// No program lives to use up the numbers, but `decide` is proved never to panic, so they go round.
fn number_after(number: Int) -> Int {
  if number == Int.max_value() { 1 } else { number + 1 }
}
