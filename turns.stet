// What a call of `decide` does with the items, one turn at a time. None of this is compiled.

part of batcher

// The batcher after each stage of a call.
spec data Stages<T: Owned> {
  caught_up: Batcher<T>,
  moved: Batcher<T>,
  overdue_admitted: Batcher<T>,
  arrivals_admitted: Batcher<T>,
  postponed: Batcher<T>,
  // The items of the overdue batches that didn't move whole.
  broken_up: List<Item<T>>,
  // How many of the call's rejections are of overdue items.
  dropped: Int,
}

// Says whether a call sets aside the batches that can't start in time, moves the stranded ones that
// fit whole, gives a turn to each item of the rest and then to each arrival, moves the batches that
// can wait elsewhere, and dispatches only from the front of the resulting plans.
spec fn Stages.describe(
  self,
  before: Batcher<T>,
  now: MonotonicTime,
  arrivals: [Item<T>],
  decision: Decision<T>,
  after: Batcher<T>,
) -> Bool {
  rejections = decision.rejections
  0 <= @dropped <= rejections.size
    and @caught_up.is_caught_up(before, now)
    and @caught_up.moves_all(overdue_batches(before.workers, now), now, @broken_up, @moved)
    and @moved.admits_all(@broken_up, :overdue, now, rejections[..@dropped], @overdue_admitted)
    and @overdue_admitted.admits_all(
      arrivals,
      :arrival,
      now,
      rejections[@dropped..],
      @arrivals_admitted,
    )
    and @arrivals_admitted.postpones(now, @postponed)
    and starts_first_batches(decision.dispatches, @postponed.workers, after.workers)
}

spec fn overdue_batches<T: Owned>(workers: [Worker<T>], now: MonotonicTime) -> [Overdue<T>] {
  last = workers.last() else return []
  number = workers.size - 1
  overdue_batches(workers[..number], now) + last.overdue(number, now)
}

spec fn Batcher.is_caught_up(self, before: Batcher<T>, now: MonotonicTime) -> Bool {
  @is_replanned(before) and every number, each in before.workers {
    identical(@workers[number].batches(), each.batches()[each.missed(now)..])
  }
}

// Says whether batches take their turns by deadline and then in the order given, and the items of
// those that don't move are listed by worker.
spec fn Batcher.moves_all(
  self,
  overdue: [Overdue<T>],
  now: MonotonicTime,
  broken_up: [Item<T>],
  after: Batcher<T>,
) -> Bool {
  opaque
  any turns: Moves<T> {
    is_sorting(turns.queue, overdue, (a, b) => a.batch.job.deadline < b.batch.job.deadline)
      and @moves(turns.queue, now, turns.unmoved, after)
      and after.has_no_room_for(turns.unmoved, now)
      and is_sorting(turns.by_worker, turns.unmoved, (a, b) => a.worker < b.worker)
      and identical(broken_up, turns.by_worker.flat_map(each => each.batch.items))
  }
}

spec data Moves<T: Owned> {
  queue: List<Overdue<T>>,
  unmoved: List<Overdue<T>>,
  by_worker: List<Overdue<T>>,
}

spec fn is_sorting<T: Owned>(
  sorted: [Overdue<T>],
  given: [Overdue<T>],
  before: pure fn(Overdue<T>, Overdue<T>) -> Bool,
) -> Bool {
  sorted.sorted(before) and keeps_ties(sorted, given, before)
}

// Says whether giving each batch its turn leads from this plan to `after`. One that's stranded is
// added whole to some worker's plan if any has room, and no other batch changes.
spec fn Batcher.moves(
  self,
  queue: [Overdue<T>],
  now: MonotonicTime,
  unmoved: [Overdue<T>],
  after: Batcher<T>,
) -> Bool {
  last = queue.last() else return unmoved.is_empty() and identical(after, self)
  earlier = queue[..queue.size - 1]
  stays = unmoved.last() is some(other)
    and identical(other, last)
    and @moves(earlier, now, unmoved[..unmoved.size - 1], after)
    and not (last.is_stranded and after.can_take(last.batch.job, now))

  stays
    or (last.is_stranded and any before: Batcher<T> {
      @moves(earlier, now, unmoved, before)
        and after.is_replanned(before)
        and gains_batch(before.workers, last.batch.items, after.workers)
    })
}

// Whatever the order of the turns, no batch should be broken up while there's still room for it.
spec fn Batcher.has_no_room_for(self, unmoved: [Overdue<T>], now: MonotonicTime) -> Bool {
  every each in unmoved { not (each.is_stranded and @can_take(each.batch.job, now)) }
}

// Says whether items take their turns by deadline, then by length, then in the order given.
spec fn Batcher.admits_all(
  self,
  items: [Item<T>],
  origin: Origin,
  now: MonotonicTime,
  rejections: [Rejection<T>],
  after: Batcher<T>,
) -> Bool {
  opaque
  any queue: List<Item<T>> {
    is_in_turn(queue, items) and @admits(queue, origin, now, rejections, after)
  }
}

spec fn is_in_turn<T: Owned>(queue: [Item<T>], items: [Item<T>]) -> Bool {
  queue.sorted((a, b) => goes_first(a, b)) and keeps_ties(queue, items, (a, b) => goes_first(a, b))
}

spec fn goes_first<T: Owned>(a: Item<T>, b: Item<T>) -> Bool {
  a.deadline < b.deadline or (a.deadline == b.deadline and a.length < b.length)
}

// Says whether giving each item its turn leads from this plan to `after`. Each is either accepted
// or rejected, by the batcher as the earlier turns left it.
spec fn Batcher.admits(
  self,
  queue: [Item<T>],
  origin: Origin,
  now: MonotonicTime,
  rejections: [Rejection<T>],
  after: Batcher<T>,
) -> Bool {
  item = queue.last() else return rejections.is_empty() and identical(after, self)
  earlier = queue[..queue.size - 1]
  is_rejected = rejections.last() is some(rejection)
    and identical(rejection.item, item)
    and any before: Batcher<T> {
      @admits(earlier, origin, now, rejections[..rejections.size - 1], before)
        and before.rejects(rejection, origin, now, after)
    }

  is_rejected or any before: Batcher<T> {
    @admits(earlier, origin, now, rejections, before) and before.accepts(item, origin, now, after)
  }
}

// Says whether an item isn't let in, and gets :crowded just if there's room for it. The plan stays
// as it was, and only :no_room changes the crowding.
spec fn Batcher.rejects(
  self,
  rejection: Rejection<T>,
  origin: Origin,
  now: MonotonicTime,
  after: Batcher<T>,
) -> Bool {
  not @lets_in(rejection.item, origin, now)
    and (rejection.reason == :crowded) == @has_room(rejection.item, now)
    and identical(after, Batcher { ..self, crowded_until: after.crowded_until })
    and after.is_crowded_by([rejection], self)
}

// Says whether an item joins the end of the batch that it adds least to, or starts a batch if it
// can join none. The other batches keep their items, their workers and their order.
spec fn Batcher.accepts(
  self,
  item: Item<T>,
  origin: Origin,
  now: MonotonicTime,
  after: Batcher<T>,
) -> Bool {
  opaque
  @lets_in(item, origin, now)
    and after.is_replanned(self)
    and ((@is_best(none, item, now) and gains_batch(@workers, [item], after.workers))
      or any opening: Opening {
        @is_opening(opening, item, now)
          and @is_best(opening, item, now)
          and grows_batch(@workers, opening, item, after.workers)
      })
}

// Says whether the opening's batch is taken out, and put back on some worker with the item added.
spec fn grows_batch<T: Owned>(
  before: [Worker<T>],
  opening: Opening,
  item: Item<T>,
  after: [Worker<T>],
) -> Bool {
  before.get(opening.worker) is some(worker)
    and worker.batches().get(opening.position) is some(joined)
    and any others: List<Worker<T>> {
      lacks_batch(others, before, opening.worker, opening.position)
        and gains_batch(others, joined.items + [item], after)
    }
}

spec fn gains_batch<T: Owned>(before: [Worker<T>], items: [Item<T>], after: [Worker<T>]) -> Bool {
  any number, each in after {
    any position, gained in each.batches() {
      identical(gained.items, items) and lacks_batch(before, after, number, position)
    }
  }
}

// Says whether `fewer` has all the batches of `more` but this one.
spec fn lacks_batch<T: Owned>(
  fewer: [Worker<T>],
  more: [Worker<T>],
  number: Int,
  position: Int,
) -> Bool {
  fewer.size == more.size
    and 0 <= number < more.size
    and 0 <= position < more[number].plan.size
    and identical(fewer[number].batches(), more[number].batches().without(position))
    and every other, each in more { other == number or identical(fewer[other], each) }
}

// Says whether whole batches are moved, and only if need be, until none that's due could wait.
spec fn Batcher.postpones(self, now: MonotonicTime, after: Batcher<T>) -> Bool {
  after.is_replanned(self)
    and after.is_settled(now)
    and (identical(after, self) or not @is_settled(now))
    and every batch: Batch<T> { after.batch_copies(batch) == @batch_copies(batch) }
}

// Says whether no worker could keep any of the batches that are due waiting.
spec fn Batcher.is_settled(self, now: MonotonicTime) -> Bool {
  every giver in @workers { @must_keep(giver, now) }
}

spec fn Batcher.must_keep(self, giver: Worker<T>, now: MonotonicTime) -> Bool {
  not giver.is_due(now)
    or every each in @workers { not each.can_keep_waiting(giver.plan[0].batch.job, now) }
}

spec fn Batcher.is_handover(self, handover: Handover, now: MonotonicTime) -> Bool {
  @workers.get(handover.from) is some(giver)
    and giver.is_due(now)
    and @workers.get(handover.to.worker) is some(taker)
    and taker.is_later_slot(handover.to.slot, giver.plan[0].batch.job, now)
}

// Says whether every worker that could keep a due batch waiting is still to be asked about it.
spec fn Batcher.is_covered_by(self, search: Search, now: MonotonicTime) -> Bool {
  opaque
  search.refusals.size == @workers.size
    and (every count in search.refusals { count <= search.takers.size })
    and (every number in search.takers { number < @workers.size })
    and every from, giver in @workers {
      every number, each in @workers {
        not giver.is_due(now)
          or not each.can_keep_waiting(giver.plan[0].batch.job, now)
          or any at in search.refusals[from]..search.takers.size { search.takers[at] == number }
      }
    }
}

// Says whether no batch has come due, and no worker but this one has gained room.
spec fn Batcher.only_relieves(self, giver: Int, before: Batcher<T>, now: MonotonicTime) -> Bool {
  @workers.size == before.workers.size and every number, each in @workers {
    (not each.is_due(now) or identical(each, before.workers[number])) and every job: Job {
      number == giver
        or job.duration <= 0s
        or not each.can_keep_waiting(job, now)
        or before.workers[number].can_keep_waiting(job, now)
    }
  }
}

proof fn handover_keeps_cover<T: Owned>(
  before: Batcher<T>,
  after: Batcher<T>,
  giver: Size,
  was: Search,
  search: Search,
  now: MonotonicTime,
) {
  require before.is_covered_by(was, now), after.only_relieves(giver, before, now)
  require giver < before.workers.size
  require search.refusals == was.refusals, search.takers == was.takers + [giver]
  claim after.is_covered_by(search, now)
}

spec fn Batcher.batch_copies(self, batch: Batch<T>) -> Int {
  @workers.sum(each => each.batches().count(other => identical(other, batch)))
}

// Says whether each dispatch was its worker's first batch, and no other batch has changed.
spec fn starts_first_batches<T: Owned>(
  dispatches: [Dispatch<T>],
  before: [Worker<T>],
  after: [Worker<T>],
) -> Bool {
  before.size == after.size
    and (every dispatch in dispatches {
      before.get(dispatch.worker) is some(worker)
        and worker.batches().first() is some(first)
        and identical(dispatch.items, first.items)
        and identical(after[dispatch.worker].batches(), worker.batches()[1..])
    })
    and every number, each in before {
      identical(after[number], each) or any dispatch in dispatches { dispatch.worker == number }
    }
}
