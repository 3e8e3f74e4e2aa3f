// Chooses the worker for a batch that's new, has grown or has to move.

part of batcher

// A slot, and the worker whose plan it's in.
data WorkerSlot { worker: Size, slot: Slot }

// Whether a slot's worker may have to start something in this call, or has to be able to wait.
type Start = now_or_later | only_later

// Chooses the worker on which a job, and the batches that it pushes forward, can start latest. A
// tie goes to the lowest number.
fn Batcher.best_slot(
  self,
  job: Job,
  now: MonotonicTime,
  start: Start = :now_or_later,
) -> WorkerSlot? {
  proved require job.duration > 0s, start == :only_later or @is_on_time(now)
  claim (result is not none) == match start {
    :now_or_later => @can_take(job, now)
    :only_later => any each in @workers { each.can_keep_waiting(job, now) }
  }

  claim if result is some(chosen) {
    chosen.worker < @workers.size and match start {
      :now_or_later => @workers[chosen.worker].slot_for(job, now) == chosen.slot
      :only_later => @workers[chosen.worker].is_later_slot(chosen.slot, job, now)
    }
  }

  var best: WorkerSlot? = none
  for number, each in @workers {
    offered = match start {
      :now_or_later => each.slot_for(job, now)
      :only_later => each.later_slot_for(job, now)
    }

    slot = offered else continue
    if best is some(other) and other.slot.reaches_back_to >= slot.reaches_back_to { continue }
    best = WorkerSlot { worker: number, slot }
  }

  best
}
