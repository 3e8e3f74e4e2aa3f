// Gives each item its turn, in which it joins a batch, starts one or is rejected.

part of batcher

// Why an item is taking a turn. An overdue one was accepted, but its batch can't start in time.
type Origin = arrival | overdue

// A planned batch that can take one more item, and the job that it would become.
data Opening { worker: Size, position: Size, job: Job }

// Admits the most urgent items first, and those with one deadline in order of length, so that
// neighbors end up together.
fn Batcher.admit_all(
  edit self,
  take items: List<Item<T>>,
  origin: Origin,
  now: MonotonicTime,
) -> List<Rejection<T>> {
  proved require @is_on_time(now)
  claim @is_on_time(now)
  claim @has_workers_of(old self) and @is_crowded_by(result, old self)
  claim every rejection in result {
    rejection.reason != :crowded or (origin == :arrival and @is_crowded(now))
  }

  claim rejects_hopeless(result, old items, now, @times)
  claim every rejection in result { rejection.has_true_reason(now, @times) }
  claim every item: Item<T> {
    (old self).waiting_copies(item) + copies(old items, item)
      == @waiting_copies(item) + rejected_copies(result, item)
  }

  claim are_among(result, old items)
  claim (old self).admits_all(old items, origin, now, result, self)
  claim @idle_workers(now) >= (old self).idle_workers(now) - ((old items).size - result.size)
  claim if lacked_room(result) {
    (old items).size - result.size >= (old self).idle_workers(now)
  }

  items.sort_by(item => (item.deadline, item.length))
  var rejections = List<Rejection<T>>()
  spec sorted = items
  for at, item in take items {
    invariant every other: Item<T> {
      (old self).waiting_copies(other) + copies(sorted[..at], other)
        == @waiting_copies(other) + rejected_copies(rejections, other)
    }

    // Without this, the proof that hopeless items are rejected needs a very long search.
    invariant every i in 0..at {
      can_finish_alone(sorted[i], now, @times) or rejected_copies(rejections, sorted[i]) > 0
    }

    invariant (old self).admits(sorted[..at], origin, now, rejections, self)
    invariant @idle_workers(now) >= (old self).idle_workers(now) - (at - rejections.size)

    spec before = self  // This is the `before` that `admits` asks for.
    if @admit(item, origin, now) is some(rejection) { rejections.push(rejection) }
  }

  rejections
}

// Gives an item a place in the plan, or hands it back.
fn Batcher.admit(
  edit self,
  take item: Item<T>,
  origin: Origin,
  now: MonotonicTime,
) -> Rejection<T>? {
  proved require @is_on_time(now)
  claim (result is none) == (old self).lets_in(old item, origin, now)
  claim @idle_workers(now) >= (old self).idle_workers(now) - 1
  claim if result is some(rejection) and lacked_room([rejection]) { @idle_workers(now) == 0 }
  claim @is_on_time(now)
  claim @has_workers_of(old self)
  claim if result is some(rejection) {
    identical(rejection.item, old item)
      and rejection.has_true_reason(now, @times)
      and (old self).rejects(rejection, origin, now, self)
  } else {
    can_finish_alone(old item, now, @times)
      and @has_gained(old item, old self)
      and @crowded_until == old @crowded_until
      and (old self).accepts(old item, origin, now, self)
  }

  alone = job_alone(item, @times) else return Rejection { item, reason: :too_long }
  if alone.duration > item.deadline - now { return Rejection { item, reason: :too_late } }

  if @best_opening(item, alone, now) is some(opening) {
    @join(opening, item, now)
    return none
  }

  prove every each in @workers {
    if each.is_idle(now) { each.can_take(alone, now) }
  } by {
    idle_worker_has_time(each, alone, now)
  }

  chosen = @best_slot(alone, now) else {
    // An outage of every worker says nothing about how much work there is.
    if @workers.any(each => not each.status.is_down) {
      @crowded_until = max(@crowded_until, item.deadline)
    }

    return Rejection { item, reason: :no_room }
  }

  if origin == :arrival and @is_crowded(now) and not @is_worth_a_batch(item, now) {
    return Rejection { item, reason: :crowded }
  }

  edit taker = @workers[chosen.worker]
  taker.insert(chosen.slot, Batch.new(item, alone), proof_only(taker.ready_at(now)))
  prove lacks_batch(old @workers, @workers, chosen.worker, chosen.slot.position)
  none
}

fn Batcher.is_crowded(self, now: MonotonicTime) -> Bool { now < @crowded_until }

// Says whether an item may start a batch while the batcher is crowded. Batches that only just fit
// can't grow, so they would keep the plan full with little work done, long after a burst.
fn Batcher.is_worth_a_batch(self, item: Item<T>, now: MonotonicTime) -> Bool {
  proved require @is_on_time(now), @times.time(1, item.length) is not none
  claim result == (@idle_workers(now) > 0 or @has_room_for_full_batch(item, now))

  duration = @times.time(@times.full_size(item.length), item.length)
    else panic("the table has a time for a full batch")
  full = Job { duration, deadline: item.deadline }
  @workers.any(each => each.is_idle(now) or each.slot_for(full, now) is not none)
}

// Chooses the batch to which an item adds the least padding, and then the least time.
fn Batcher.best_opening(self, item: Item<T>, alone: Job, now: MonotonicTime) -> Opening? {
  proved require @is_on_time(now), alone.duration > 0s
  claim if result is some(opening) { @is_opening(opening, item, now) }
  claim @is_best(result, item, now)

  // A batch that's no quicker than the item alone can't move to another worker before this. Under
  // overload that rules out most batches, and asking every worker about each would be far too slow.
  first_gap = @workers.map(each => each.first_gap(alone.duration, now)).min()
    else panic("there's at least one worker")

  prove every job: Job {
    if job.duration >= alone.duration and @can_take(job, now) {
      job.deadline - first_gap >= job.duration
    }
  }

  largest_size = @times.largest_size()
  var best: Opening? = none, least_cost: (i128, Duration)? = none
  for number, each in @workers {
    // This takes a pass over the plan, and most workers have no batch that needs it.
    var room_to_grow = List<Duration>()
    for position, entry in each.plan {
      invariant room_to_grow.is_empty() or room_to_grow.size == each.plan.size
      invariant every at, longest in room_to_grow {
        each.can_grow_to(longest, at, item.deadline, now)
      }

      invariant (least_cost is none) == (best is none)
      invariant if best is some(opening) and least_cost is some(least) {
        @is_opening(opening, item, now) and @cost(opening.worker, opening.position, item) == least
      }

      invariant every done in 0..number {
        every at in 0..@workers[done].plan.size { @is_no_better(done, at, best, item, now) }
      }

      invariant every at in 0..position { @is_no_better(number, at, best, item, now) }

      if entry.batch.items.size >= largest_size { continue }
      job = entry.batch.job_with(item, @times, @max_padding) else continue
      added = (entry.batch.added_padding(item.length), job.duration - entry.batch.job.duration)
      if least_cost is some(least) and least <= added { continue }

      if room_to_grow.is_empty() { room_to_grow = each.room_to_grow(item.deadline, now) }
      may_move = job.duration < alone.duration or job.deadline - first_gap >= job.duration
      has_time = job.duration <= room_to_grow[position]
        or (may_move and @workers.any(other => other.slot_for(job, now) is not none))

      prove has_time == @can_join(number, position, item, now)
      if has_time {
        (best, least_cost) = (some(Opening { worker: number, position, job }), some(added))
      }
    }
  }

  best
}

// Adds an item to a batch. That changes the batch's job, so its best slot is found again.
fn Batcher.join(edit self, opening: Opening, take item: Item<T>, now: MonotonicTime) {
  proved require @is_on_time(now)
  claim @is_on_time(now)
  proved require @is_opening(opening, item, now)
  claim @is_replanned(old self)
  claim @has_gained(old item, old self)
  claim grows_batch(old @workers, opening, old item, @workers)
  claim @idle_workers(now) >= (old self).idle_workers(now) - 1

  proof taking_allows_swapping(@workers[opening.worker], opening.position, opening.job, now)
  var grown = @workers[opening.worker].remove(opening.position)
  spec original = grown
  spec others = @workers
  prove lacks_batch(others, old @workers, opening.worker, opening.position)
  grown.add(item, opening.job)
  prove every other: Item<T> {
    copies(grown.items, other) == copies(original.items, other) + copies([old item], other)
  }

  chosen = @best_slot(opening.job, now) else panic("an opening has a worker with time for it")
  edit taker = @workers[chosen.worker]
  taker.insert(chosen.slot, grown, proof_only(taker.ready_at(now)))
  prove lacks_batch(others, @workers, chosen.worker, chosen.slot.position)
  prove identical(
    @workers[chosen.worker].batches()[chosen.slot.position].items,
    original.items + [old item],
  )
}
