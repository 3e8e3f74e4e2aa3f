// The terms that the claims about handovers are written in. None of this is compiled.

part of batcher

// Says whether whole batches are moved, and only if need be, until none that's due could wait.
spec fn Batcher.postpones(self, now: MonotonicTime, after: Batcher<T>) -> Bool {
  after.is_replanned(self)
    and after.is_settled(now)
    and (identical(after, self) or not @is_settled(now))
    and every batch: Batch<T> { after.batch_copies(batch) == @batch_copies(batch) }
}

// Says whether no worker could keep any of the batches that are due waiting.
spec fn Batcher.is_settled(self, now: MonotonicTime) -> Bool {
  every giver in @workers { @must_keep(giver, now) }
}

spec fn Batcher.must_keep(self, giver: Worker<T>, now: MonotonicTime) -> Bool {
  not giver.is_due(now)
    or every each in @workers { not each.can_keep_waiting(giver.plan[0].batch.job, now) }
}

spec fn Batcher.is_handover(self, handover: Handover, now: MonotonicTime) -> Bool {
  @workers.get(handover.from) is some(giver)
    and giver.is_due(now)
    and @workers.get(handover.to.worker) is some(taker)
    and taker.is_later_slot(handover.to.slot, giver.plan[0].batch.job, now)
}

// Says whether every worker that could keep a due batch waiting is still to be asked about it.
spec fn Batcher.is_covered_by(self, search: Search, now: MonotonicTime) -> Bool {
  opaque
  search.refusals.size == @workers.size
    and (every count in search.refusals { count <= search.takers.size })
    and (every number in search.takers { number < @workers.size })
    and every from, giver in @workers {
      every number, each in @workers {
        not giver.is_due(now)
          or not each.can_keep_waiting(giver.plan[0].batch.job, now)
          or any at in search.refusals[from]..search.takers.size { search.takers[at] == number }
      }
    }
}

// Says whether no batch has come due, and no worker but this one has gained room.
spec fn Batcher.only_relieves(self, giver: Int, before: Batcher<T>, now: MonotonicTime) -> Bool {
  @workers.size == before.workers.size and every number, each in @workers {
    (not each.is_due(now) or identical(each, before.workers[number])) and every job: Job {
      number == giver
        or job.duration <= 0s
        or not each.can_keep_waiting(job, now)
        or before.workers[number].can_keep_waiting(job, now)
    }
  }
}

spec fn Batcher.batch_copies(self, batch: Batch<T>) -> Int {
  @workers.sum(each => each.batches().count(other => identical(other, batch)))
}

proof fn handover_keeps_cover<T: Owned>(
  before: Batcher<T>,
  after: Batcher<T>,
  giver: Size,
  was: Search,
  search: Search,
  now: MonotonicTime,
) {
  require before.is_covered_by(was, now), after.only_relieves(giver, before, now)
  require giver < before.workers.size
  require search.refusals == was.refusals, search.takers == was.takers + [giver]
  claim after.is_covered_by(search, now)
}
