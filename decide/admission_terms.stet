// The terms that the claims about admitting items are written in. None of this is compiled.

part of batcher

// Says whether items take their turns by deadline, then by length, then in the order given.
spec fn Batcher.admits_all(
  self,
  items: [Item<T>],
  origin: Origin,
  now: MonotonicTime,
  rejections: [Rejection<T>],
  after: Batcher<T>,
) -> Bool {
  opaque
  any queue: List<Item<T>> {
    is_in_turn(queue, items) and @admits(queue, origin, now, rejections, after)
  }
}

spec fn is_in_turn<T: Owned>(queue: [Item<T>], items: [Item<T>]) -> Bool {
  queue.sorted((a, b) => goes_first(a, b)) and keeps_ties(queue, items, (a, b) => goes_first(a, b))
}

spec fn goes_first<T: Owned>(a: Item<T>, b: Item<T>) -> Bool {
  a.deadline < b.deadline or (a.deadline == b.deadline and a.length < b.length)
}

// Says whether giving each item its turn leads from this plan to `after`. Each is either accepted
// or rejected, by the batcher as the earlier turns left it.
spec fn Batcher.admits(
  self,
  queue: [Item<T>],
  origin: Origin,
  now: MonotonicTime,
  rejections: [Rejection<T>],
  after: Batcher<T>,
) -> Bool {
  item = queue.last() else return rejections.is_empty() and identical(after, self)
  earlier = queue[..queue.size - 1]
  is_rejected = rejections.last() is some(rejection)
    and identical(rejection.item, item)
    and any before: Batcher<T> {
      @admits(earlier, origin, now, rejections[..rejections.size - 1], before)
        and before.rejects(rejection, origin, now, after)
    }

  is_rejected or any before: Batcher<T> {
    @admits(earlier, origin, now, rejections, before) and before.accepts(item, origin, now, after)
  }
}

// Says whether an item isn't let in, and gets :crowded just if there's room for it. The plan stays
// as it was, and only :no_room changes the crowding.
spec fn Batcher.rejects(
  self,
  rejection: Rejection<T>,
  origin: Origin,
  now: MonotonicTime,
  after: Batcher<T>,
) -> Bool {
  not @lets_in(rejection.item, origin, now)
    and (rejection.reason == :crowded) == @has_room(rejection.item, now)
    and identical(after, Batcher { ..self, crowded_until: after.crowded_until })
    and after.is_crowded_by([rejection], self)
}

// Says whether an item joins the end of the batch that it adds least to, or starts a batch if it
// can join none. The other batches keep their items, their workers and their order.
spec fn Batcher.accepts(
  self,
  item: Item<T>,
  origin: Origin,
  now: MonotonicTime,
  after: Batcher<T>,
) -> Bool {
  opaque
  @lets_in(item, origin, now)
    and after.is_replanned(self)
    and ((@is_best(none, item, now) and gains_batch(@workers, [item], after.workers))
      or any opening: Opening {
        @is_opening(opening, item, now)
          and @is_best(opening, item, now)
          and grows_batch(@workers, opening, item, after.workers)
      })
}

// Says whether the opening's batch is taken out, and put back on some worker with the item added.
spec fn grows_batch<T: Owned>(
  before: [Worker<T>],
  opening: Opening,
  item: Item<T>,
  after: [Worker<T>],
) -> Bool {
  before.get(opening.worker) is some(worker)
    and worker.batches().get(opening.position) is some(joined)
    and any others: List<Worker<T>> {
      lacks_batch(others, before, opening.worker, opening.position)
        and gains_batch(others, joined.items + [item], after)
    }
}

spec fn Batcher.lets_in(self, item: Item<T>, origin: Origin, now: MonotonicTime) -> Bool {
  @has_room(item, now) and (origin == :overdue or not @crowds_out(item, now))
}

// Says whether the batcher is crowded, no worker is idle, the item can join no batch, and there's
// no room for a full batch of its length. It doesn't call `is_crowded` or `is_idle`, so that a slip
// in those can't change it too.
spec fn Batcher.crowds_out(self, item: Item<T>, now: MonotonicTime) -> Bool {
  now < @crowded_until
    and (every each in @workers {
      not each.plan.is_empty() or each.status.free_at > now or each.status.is_down
    })
    and @is_best(none, item, now)
    and not @has_room_for_full_batch(item, now)
}

spec fn Batcher.has_room_for_full_batch(self, item: Item<T>, now: MonotonicTime) -> Bool {
  @times.time(@times.full_size(item.length), item.length) is some(duration)
    and @can_take(Job { duration, deadline: item.deadline }, now)
}

// Says whether an item isn't hopeless, and could run alone on some worker or join some batch.
spec fn Batcher.has_room(self, item: Item<T>, now: MonotonicTime) -> Bool {
  duration = @times.time(1, item.length) else return false
  can_finish_alone(item, now, @times)
    and (@can_take(Job { duration, deadline: item.deadline }, now) or any number, each in @workers {
      any position in 0..each.plan.size { @can_join(number, position, item, now) }
    })
}

// Says whether an item could be added to a planned batch, which may then move to any worker.
spec fn Batcher.can_join(
  self,
  number: Int,
  position: Int,
  item: Item<T>,
  now: MonotonicTime,
) -> Bool {
  @workers.get(number) is some(worker)
    and worker.plan.get(position) is some(entry)
    and entry.batch.job_with(item, @times, @max_padding) is some(job)
    and (worker.can_swap(position, job, now) or @can_take(job, now))
}

spec fn Batcher.is_opening(self, opening: Opening, item: Item<T>, now: MonotonicTime) -> Bool {
  opening.worker < @workers.size
    and opening.position < @workers[opening.worker].plan.size
    and @workers[opening.worker].plan[opening.position].batch.job_with(item, @times, @max_padding)
      == opening.job
    and (@workers[opening.worker].can_swap(opening.position, opening.job, now)
      or @can_take(opening.job, now))
}

// Says whether no batch that an item could join is better. If `best` is none, it can join none.
spec fn Batcher.is_best(self, best: Opening?, item: Item<T>, now: MonotonicTime) -> Bool {
  every number, each in @workers {
    every position in 0..each.plan.size { @is_no_better(number, position, best, item, now) }
  }
}

// Says whether an item can't join this batch, or would add at least as much to it as to `best`.
spec fn Batcher.is_no_better(
  self,
  number: Int,
  position: Int,
  best: Opening?,
  item: Item<T>,
  now: MonotonicTime,
) -> Bool {
  not @can_join(number, position, item, now)
    or (best is some(opening)
      and @cost(opening.worker, opening.position, item) <= @cost(number, position, item))
}

// The padding and the time that an item would add to a planned batch.
spec fn Batcher.cost(self, number: Int, position: Int, item: Item<T>) -> (i128, Duration) {
  if @workers.get(number) is some(worker)
      and worker.plan.get(position) is some(entry)
      and entry.batch.job_with(item, @times, @max_padding) is some(job) {
    (entry.batch.added_padding(item.length), job.duration - entry.batch.job.duration)
  } else {
    (0, 0s)
  }
}

spec fn can_finish_alone<T: Owned>(item: Item<T>, now: MonotonicTime, times: TimeTable) -> Bool {
  times.time(1, item.length) is some(time) and time <= item.deadline - now
}

// Says whether every item that can't finish even alone was rejected.
spec fn rejects_hopeless<T: Owned>(
  rejections: [Rejection<T>],
  items: [Item<T>],
  now: MonotonicTime,
  times: TimeTable,
) -> Bool {
  every item in items {
    can_finish_alone(item, now, times)
      or any rejection in rejections { identical(rejection.item, item) }
  }
}

spec fn Rejection.has_true_reason(self, now: MonotonicTime, times: TimeTable) -> Bool {
  (@reason == :too_long) == (times.time(1, @item.length) is none)
    and (@reason is :no_room | :crowded) == can_finish_alone(@item, now, times)
}

spec fn lacked_room<T: Owned>(rejections: [Rejection<T>]) -> Bool {
  any rejection in rejections { rejection.reason is :no_room | :crowded }
}

spec fn are_among<T: Owned>(rejections: [Rejection<T>], items: [Item<T>]) -> Bool {
  every rejection in rejections {
    any item in items { identical(item, rejection.item) }
  }
}

// Says whether the batcher is crowded just when it was before, and until the deadline of each of
// these items that had :no_room while some worker was up.
spec fn Batcher.is_crowded_by(self, rejections: [Rejection<T>], before: Batcher<T>) -> Bool {
  every time: MonotonicTime {
    @is_crowded(time)
      == (before.is_crowded(time) or any rejection in rejections {
        rejection.reason == :no_room and time < rejection.item.deadline and before.has_worker_up()
      })
  }
}

spec fn Batcher.has_worker_up(self) -> Bool {
  any each in @workers { not each.status.is_down }
}

spec fn Batcher.idle_workers(self, now: MonotonicTime) -> Int {
  @workers.count(each => each.is_idle(now))
}

spec fn Batcher.has_gained(self, gained: Item<T>, before: Batcher<T>) -> Bool {
  every item: Item<T> {
    @waiting_copies(item) == before.waiting_copies(item) + copies([gained], item)
  }
}
