// The terms that the claims about overdue batches are written in. None of this is compiled.

part of batcher

// Says whether an item is waiting for a worker that has an overdue batch, which may be another's.
spec fn Batcher.is_in_overdue_plan(self, item: Item<T>, now: MonotonicTime) -> Bool {
  any each in @workers { each.has_overdue(now) and each.waiting_copies(item) > 0 }
}

spec fn overdue_copies<T: Owned>(overdue: [Overdue<T>], item: Item<T>) -> Int {
  overdue.sum(each => copies(each.batch.items, item))
}

spec fn overdue_batches<T: Owned>(workers: [Worker<T>], now: MonotonicTime) -> [Overdue<T>] {
  last = workers.last() else return []
  number = workers.size - 1
  overdue_batches(workers[..number], now) + last.overdue(number, now)
}

spec fn Batcher.has_lost_overdue(self, before: Batcher<T>, now: MonotonicTime) -> Bool {
  @is_replanned(before) and every number, each in before.workers {
    identical(@workers[number].batches(), each.batches()[each.overdue_count(now)..])
  }
}

// Says whether batches take their turns by deadline and then in the order given, and the items of
// those that don't move are listed by worker.
spec fn Batcher.moves_all(
  self,
  overdue: [Overdue<T>],
  now: MonotonicTime,
  loose_items: [Item<T>],
  after: Batcher<T>,
) -> Bool {
  opaque
  any turns: Moves<T> {
    is_sorting(turns.queue, overdue, (a, b) => a.batch.job.deadline < b.batch.job.deadline)
      and @moves(turns.queue, now, turns.unmoved, after)
      and after.has_no_room_for(turns.unmoved, now)
      and is_sorting(turns.by_worker, turns.unmoved, (a, b) => a.worker < b.worker)
      and identical(loose_items, turns.by_worker.flat_map(each => each.batch.items))
  }
}

spec data Moves<T: Owned> {
  queue: List<Overdue<T>>,
  unmoved: List<Overdue<T>>,
  by_worker: List<Overdue<T>>,
}

spec fn is_sorting<T: Owned>(
  sorted: [Overdue<T>],
  given: [Overdue<T>],
  before: pure fn(Overdue<T>, Overdue<T>) -> Bool,
) -> Bool {
  sorted.sorted(before) and keeps_ties(sorted, given, before)
}

// Says whether giving each batch its turn leads from this plan to `after`. One that's stranded is
// added whole to some worker's plan if any has room, and no other batch changes.
spec fn Batcher.moves(
  self,
  queue: [Overdue<T>],
  now: MonotonicTime,
  unmoved: [Overdue<T>],
  after: Batcher<T>,
) -> Bool {
  last = queue.last() else return unmoved.is_empty() and identical(after, self)
  earlier = queue[..queue.size - 1]
  stays = unmoved.last() is some(other)
    and identical(other, last)
    and @moves(earlier, now, unmoved[..unmoved.size - 1], after)
    and not (last.is_stranded and after.can_take(last.batch.job, now))

  stays
    or (last.is_stranded and any before: Batcher<T> {
      @moves(earlier, now, unmoved, before)
        and after.is_replanned(before)
        and gains_batch(before.workers, last.batch.items, after.workers)
    })
}

// Whatever the order of the turns, no batch should be broken up while there's still room for it.
spec fn Batcher.has_no_room_for(self, unmoved: [Overdue<T>], now: MonotonicTime) -> Bool {
  every each in unmoved { not (each.is_stranded and @can_take(each.batch.job, now)) }
}
