import ./helpers { at, item }

fn job(duration: Duration, due: Duration) -> Job { Job { duration, deadline: at(due) } }

fn book(edit worker: Worker<Int>, job: Job) {
  slot = worker.slot_for(job, at(0s)) else panic("the job fits")
  worker.insert(slot, Batch.new(item(0, 1, job.deadline - at(0s)), job), proof_only(at(0s)))
}

fn worker_with(jobs: [Job], margin: Duration = 0s) -> Worker<Int> {
  var worker = Worker<Int>.new(margin)
  for each in jobs { book(edit worker, each) }
  worker
}

fn starts(worker: Worker<Int>) -> List<Duration> {
  worker.plan.map(entry => entry.latest_start - at(0s))
}

test "a batch starts early enough to leave room for those after it" {
  worker = worker_with([job(30ms, 110ms), job(10ms, 500ms), job(20ms, 100ms)])
  expect starts(worker) == [60ms, 80ms, 490ms]
  expect worker.due_at() == at(60ms)
}

test "a margin is kept before every start" {
  worker = worker_with([job(20ms, 100ms), job(30ms, 110ms)], 5ms)
  expect starts(worker) == [55ms, 80ms]
  expect worker.due_at() == at(50ms)
}

test "a job is refused if it or a planned batch would be late" {
  worker = worker_with([job(60ms, 100ms)])
  expect worker.slot_for(job(40ms, 50ms), at(0s)) is not none
  expect worker.slot_for(job(41ms, 50ms), at(0s)) is none
  expect worker.slot_for(job(50ms, 110ms), at(0s)) is not none
  expect worker.slot_for(job(51ms, 110ms), at(0s)) is none
}

test "a slot says how far back a job would push the plan" {
  worker = worker_with([job(10ms, 20ms), job(10ms, 90ms), job(10ms, 100ms)])
  expect worker.slot_for(job(10ms, 200ms), at(0s))?.reaches_back_to == at(190ms)
  expect worker.slot_for(job(10ms, 105ms), at(0s))?.reaches_back_to == at(75ms)
}

test "removing a batch lets the earlier ones wait again" {
  var worker = worker_with([job(20ms, 100ms), job(30ms, 110ms)])
  _ = worker.remove(1)
  expect starts(worker) == [80ms]
}

test "a busy worker needs its margin, and an idle one doesn't" {
  var worker = worker_with([job(20ms, 20ms)], 5ms)
  expect not worker.has_overdue(at(0s)) and worker.has_overdue(at(1us))
  _ = worker.start_next(1, at(0s))
  expect worker.due_at() is none
  expect worker.slot_for(job(10ms, 35ms), at(1ms)) is not none
  expect worker.slot_for(job(10ms, 34ms), at(1ms)) is none
  expect worker.slot_for(job(10ms, 30ms), at(20ms)) is not none
}

test "a batch can grow into the spare time, and move ahead if it gets more urgent" {
  worker = worker_with([job(50ms, 100ms), job(40ms, 110ms)])
  expect worker.room_to_grow(at(110ms), at(0s)) == [70ms, 60ms]
  expect worker.room_to_grow(at(60ms), at(0s)) == [60ms, 50ms]
}

test "a batch that moves ahead has to leave time for each batch that it overtakes" {
  worker = worker_with([job(10ms, 50ms), job(30ms, 55ms), job(10ms, 200ms), job(10ms, 300ms)], 1ms)
  expect worker.room_to_grow(at(40ms), at(0s)) == [24ms, 39ms, 13ms, 13ms]
}

test "the first gap is the earliest that's wide enough" {
  worker = worker_with([job(10ms, 15ms), job(10ms, 50ms)])
  expect worker.first_gap(5ms, at(0s)) == at(0s)
  expect worker.first_gap(30ms, at(0s)) == at(10ms)
  expect worker.first_gap(31ms, at(0s)) == at(20ms)
}
