// Chooses the worker for a batch that's new, has grown or has to move.

part of batcher

// A slot, and the worker whose plan it's in.
data WorkerSlot { worker: Size, slot: Slot }

// Chooses the worker on which a job, and the batches that it pushes forward, can start latest.
fn Batcher.best_slot(self, job: Job, now: MonotonicTime) -> WorkerSlot? {
  proved require @is_on_time(now), job.duration > 0s
  claim (result is not none) == @can_take(job, now)
  claim if result is some(chosen) {
    chosen.worker < @workers.size and @workers[chosen.worker].slot_for(job, now) == chosen.slot
  }

  var best: WorkerSlot? = none
  for number, each in @workers {
    slot = each.slot_for(job, now) else continue
    if best is some(other) and other.slot.reaches_back_to >= slot.reaches_back_to { continue }
    best = WorkerSlot { worker: number, slot }
  }

  best
}

// Chooses as `best_slot` does, among the workers that could keep the job waiting.
fn Batcher.best_later_slot(self, job: Job, now: MonotonicTime) -> WorkerSlot? {
  proved require job.duration > 0s
  claim (result is not none) == any each in @workers { each.can_keep_waiting(job, now) }
  claim if result is some(chosen) {
    chosen.worker < @workers.size and @workers[chosen.worker].is_later_slot(chosen.slot, job, now)
  }

  var best: WorkerSlot? = none
  for number, each in @workers {
    slot = each.later_slot_for(job, now) else continue
    if best is some(other) and other.slot.reaches_back_to >= slot.reaches_back_to { continue }
    best = WorkerSlot { worker: number, slot }
  }

  best
}
