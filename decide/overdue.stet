// Takes the batches that can't start in time off the plans, and moves whole those that it can.

part of batcher

// Returns the overdue batches by worker, and then in the order of the plan.
fn Batcher.take_overdue(edit self, now: MonotonicTime) -> List<Overdue<T>> {
  claim every item: Item<T> {
    (old self).waiting_copies(item) == @waiting_copies(item) + overdue_copies(result, item)
  }

  claim if (old self).is_on_time(now) { result.is_empty() }
  claim every item: Item<T> {
    overdue_copies(result, item) == 0 or (old self).is_in_overdue_plan(item, now)
  }

  claim every each in result { each.batch.obeys(@times, @max_padding) }
  claim @idle_workers(now) >= (old self).idle_workers(now)

  claim @is_on_time(now)
  claim @is_replanned(old self)
  claim @has_lost_overdue(old self, now) and identical(result, overdue_batches(old @workers, now))

  var overdue = List<Overdue<T>>()
  for number, edit each in @workers {
    invariant identical(overdue, overdue_batches((old @workers)[..number], now))

    overdue.append(each.take_overdue(number, now))
  }

  overdue
}

// Moves each stranded batch whole if there's room for it, the most urgent first. Breaks up all the
// other batches, and returns their loose items in the order that the plan had them.
fn Batcher.move_whole(
  edit self,
  take overdue: List<Overdue<T>>,
  now: MonotonicTime,
) -> List<Item<T>> {
  proved require @is_on_time(now), every each in overdue { each.batch.obeys(@times, @max_padding) }
  claim @is_on_time(now) and @is_replanned(old self)
  claim if (old overdue).is_empty() { result.is_empty() and identical(self, old self) }
  claim every item: Item<T> { copies(result, item) <= overdue_copies(old overdue, item) }
  claim every item: Item<T> {
    (old self).waiting_copies(item) + overdue_copies(old overdue, item)
      == @waiting_copies(item) + copies(result, item)
  }

  claim (old self).moves_all(old overdue, now, result, self)

  overdue.sort_by(each => each.batch.job.deadline)
  var unmoved = List<Overdue<T>>()
  spec queue = overdue
  for at, each in take overdue {
    invariant (old self).moves(queue[..at], now, unmoved, self)
    invariant @has_no_room_for(unmoved, now)
    invariant every item: Item<T> {
      overdue_copies(unmoved, item) <= overdue_copies(queue[..at], item)
    }

    invariant every item: Item<T> {
      (old self).waiting_copies(item) + overdue_copies(queue[..at], item)
        == @waiting_copies(item) + overdue_copies(unmoved, item)
    }

    spec before = self  // This is the `before` that `moves` asks for.
    if each.is_stranded and @best_slot(each.batch.job, now) is some(chosen) {
      edit taker = @workers[chosen.worker]
      taker.insert(chosen.slot, each.batch, proof_only(taker.ready_at(now)))
      prove lacks_batch(before.workers, @workers, chosen.worker, chosen.slot.position)
    } else {
      unmoved.push(each)
    }
  }

  // Each worker's plan was in order of deadline, so this undoes the first sort.
  spec by_deadline = unmoved
  unmoved.sort_by(each => each.worker)
  spec turns = Moves { queue, unmoved: by_deadline, by_worker: unmoved }
  var items = List<Item<T>>()
  for at, each in take unmoved {
    invariant identical(items, turns.by_worker[..at].flat_map(other => other.batch.items))
    invariant every item: Item<T> {
      copies(items, item) == overdue_copies(turns.by_worker[..at], item)
    }

    items.append(each.batch.into_items())
  }

  items
}
