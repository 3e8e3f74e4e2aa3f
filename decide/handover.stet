// Hands each batch that's due to another worker, if it could go on waiting there.

part of batcher

// A worker whose first batch is due, and a slot on another where that batch could go on waiting.
data Handover { from: Size, to: WorkerSlot }

// Which workers are still to be asked whether they could keep each due batch waiting. One that has
// refused only gains room by handing over a batch of its own, and is then listed again.
data Search {
  takers: List<Size>,
  // For each worker, how many from the start of that list have refused its first batch.
  refusals: List<Size>,
}

// A batch may be due only to make way for the next on its worker. Other workers may have gained
// time since it was placed, so it moves if one of them can keep it waiting.
fn Batcher.postpone(edit self, now: MonotonicTime) {
  proved require @is_on_time(now)
  claim @is_on_time(now)
  claim @is_replanned(old self)
  claim (old self).postpones(now, self)
  claim every item: Item<T> { @waiting_copies(item) == (old self).waiting_copies(item) }

  if not @workers.any(each => each.is_due(now)) { return }

  var search = Search {
    takers: List.filled_by(@workers.size, number => number),
    refusals: List.filled(@workers.size, 0),
  }

  while @next_handover(edit search, now) is some(handover) {
    decreases @workers.count(each => each.is_due(now))

    // This is why a refusal needn't be asked for twice.
    invariant @is_covered_by(search, now)

    spec (before, searched) = (self, search)
    @hand_over(handover, proof_only(now))
    search.takers.push(handover.from)
    proof handover_keeps_cover(before, self, handover.from, searched, search, now)
  }
}

fn Batcher.hand_over(edit self, handover: Handover, now: ProofOnly<MonotonicTime>) {
  proved require @is_on_time(now), @is_handover(handover, now)
  claim @is_on_time(now) and @is_replanned(old self)
  claim @workers.count(each => each.is_due(now)) < (old @workers).count(each => each.is_due(now))
  claim every batch: Batch<T> { @batch_copies(batch) == (old self).batch_copies(batch) }
  claim every item: Item<T> { @waiting_copies(item) == (old self).waiting_copies(item) }
  claim @only_relieves(handover.from, old self, now)

  moved = @workers[handover.from].remove(0)
  edit taker = @workers[handover.to.worker]
  taker.insert(handover.to.slot, moved, proof_only(taker.ready_later(now)))
}

// Finds the first due batch that could wait on another worker.
fn Batcher.next_handover(self, edit search: Search, now: MonotonicTime) -> Handover? {
  proved require @is_covered_by(search, now)
  claim @is_covered_by(search, now)
  claim (result is none) == @is_settled(now)
  claim if result is some(handover) {
    @is_handover(handover, now)
      and every giver in @workers[..handover.from] { @must_keep(giver, now) }
  }

  for from, giver in @workers {
    if not giver.is_due(now) { continue }
    job = giver.plan[0].batch.job
    while search.takers.get(search.refusals[from]) is some(number) {
      decreases search.takers.size - search.refusals[from]

      if @workers[number].later_slot_for(job, now) is not none {
        to = @best_slot(job, now, :only_later) else panic("that worker could keep it waiting")
        return Handover { from, to }
      }

      search.refusals[from] += 1
    }
  }

  none
}
