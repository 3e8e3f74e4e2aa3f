// Chooses the worker for a batch that's new, has grown or has to move.

part of batcher

// A place in the plan of one of the workers.
data Placement { worker: Size, slot: Slot }

// Chooses the worker on which a job, and the batches that it pushes forward, can start latest.
fn Batcher.best_placement(self, job: Job, now: MonotonicTime) -> Placement? {
  proved require @is_on_time(now), job.duration > 0s
  claim (result is not none) == @can_take(job, now)
  claim if result is some(place) {
    place.worker < @workers.size and @workers[place.worker].slot_for(job, now) == place.slot
  }

  var best: Placement? = none
  for number, each in @workers {
    slot = each.slot_for(job, now) else continue
    if best is some(other) and other.slot.reaches_back_to >= slot.reaches_back_to { continue }
    best = Placement { worker: number, slot }
  }

  best
}

// Chooses as `best_placement` does, among the workers that could keep the job waiting.
fn Batcher.best_later_placement(self, job: Job, now: MonotonicTime) -> Placement? {
  proved require job.duration > 0s
  claim (result is not none) == any each in @workers { each.can_keep_waiting(job, now) }
  claim if result is some(place) {
    place.worker < @workers.size and @workers[place.worker].is_later_slot(place.slot, job, now)
  }

  var best: Placement? = none
  for number, each in @workers {
    slot = each.later_slot_for(job, now) else continue
    if best is some(other) and other.slot.reaches_back_to >= slot.reaches_back_to { continue }
    best = Placement { worker: number, slot }
  }

  best
}
