// When there's room for an item, and which batch suits it best. None of this is compiled.

part of batcher

spec fn Batcher.lets_in(self, item: Item<T>, origin: Origin, now: MonotonicTime) -> Bool {
  @has_room(item, now) and (origin == :overdue or not @crowds_out(item, now))
}

// Says whether the batcher is crowded, no worker is idle, the item can join no batch, and there's
// no room for a full batch of its length. It doesn't call `is_crowded` or `is_idle`, so that a slip
// in those can't change it too.
spec fn Batcher.crowds_out(self, item: Item<T>, now: MonotonicTime) -> Bool {
  now < @crowded_until
    and (every each in @workers {
      not each.plan.is_empty() or each.status.free_at > now or each.status.is_down
    })
    and @is_best(none, item, now)
    and not @has_room_for_full_batch(item, now)
}

spec fn Batcher.has_room_for_full_batch(self, item: Item<T>, now: MonotonicTime) -> Bool {
  @times.time(@times.full_size(item.length), item.length) is some(duration)
    and @can_take(Job { duration, deadline: item.deadline }, now)
}

// Says whether an item isn't hopeless, and could run alone on some worker or join some batch.
spec fn Batcher.has_room(self, item: Item<T>, now: MonotonicTime) -> Bool {
  duration = @times.time(1, item.length) else return false
  can_finish_alone(item, now, @times)
    and (@can_take(Job { duration, deadline: item.deadline }, now) or any number, each in @workers {
      any position in 0..each.plan.size { @can_join(number, position, item, now) }
    })
}

spec fn Batcher.can_take(self, job: Job, now: MonotonicTime) -> Bool {
  any each in @workers { each.can_take(job, now) }
}

// Says whether an item could be added to a planned batch, which may then move to any worker.
spec fn Batcher.can_join(
  self,
  number: Int,
  position: Int,
  item: Item<T>,
  now: MonotonicTime,
) -> Bool {
  @workers.get(number) is some(worker)
    and worker.plan.get(position) is some(entry)
    and entry.batch.job_with(item, @times, @max_padding) is some(job)
    and (worker.can_swap(position, job, now) or @can_take(job, now))
}

spec fn Batcher.is_opening(self, opening: Opening, item: Item<T>, now: MonotonicTime) -> Bool {
  opening.worker < @workers.size
    and opening.position < @workers[opening.worker].plan.size
    and @workers[opening.worker].plan[opening.position].batch.job_with(item, @times, @max_padding)
      == opening.job
    and (@workers[opening.worker].can_swap(opening.position, opening.job, now)
      or @can_take(opening.job, now))
}

// Says whether no batch that an item could join is better. If `best` is none, it can join none.
spec fn Batcher.is_best(self, best: Opening?, item: Item<T>, now: MonotonicTime) -> Bool {
  every number, each in @workers {
    every position in 0..each.plan.size { @is_no_better(number, position, best, item, now) }
  }
}

// Says whether an item can't join this batch, or would add at least as much to it as to `best`.
spec fn Batcher.is_no_better(
  self,
  number: Int,
  position: Int,
  best: Opening?,
  item: Item<T>,
  now: MonotonicTime,
) -> Bool {
  not @can_join(number, position, item, now)
    or (best is some(opening)
      and @cost(opening.worker, opening.position, item) <= @cost(number, position, item))
}

// The padding and the time that an item would add to a planned batch.
spec fn Batcher.cost(self, number: Int, position: Int, item: Item<T>) -> (i128, Duration) {
  if @workers.get(number) is some(worker)
      and worker.plan.get(position) is some(entry)
      and entry.batch.job_with(item, @times, @max_padding) is some(job) {
    (entry.batch.added_padding(item.length), job.duration - entry.batch.job.duration)
  } else {
    (0, 0s)
  }
}
