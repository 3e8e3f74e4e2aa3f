// Chooses the worker for a batch that's new, has grown or has to move.

part of batcher

// A slot, and the worker whose plan it's in.
data WorkerSlot { worker: Size, slot: Slot }

// Chooses among the workers that have room for a job now.
fn Batcher.best_slot(self, job: Job, now: MonotonicTime) -> WorkerSlot? {
  proved require @is_on_time(now), job.duration > 0s
  claim (result is not none) == @can_take(job, now)
  claim if result is some(chosen) {
    chosen.worker < @workers.size and @workers[chosen.worker].slot_for(job, now) == chosen.slot
  }

  @latest_slot(each => each.slot_for(job, now))
}

// Asks each worker for a slot, and chooses the one in which the batch, and those that it pushes
// forward, can start latest. A tie goes to the lowest number.
fn Batcher.latest_slot(self, slot_on: pure fn(Worker<T>) -> Slot?) -> WorkerSlot? {
  claim (result is not none) == any each in @workers { slot_on(each) is not none }
  claim if result is some(chosen) {
    chosen.worker < @workers.size and slot_on(@workers[chosen.worker]) == chosen.slot
  }

  var best: WorkerSlot? = none
  for number, each in @workers {
    slot = slot_on(each) else continue
    if best is some(other) and other.slot.reaches_back_to >= slot.reaches_back_to { continue }
    best = WorkerSlot { worker: number, slot }
  }

  best
}
