// Makes calls on a Batcher, and checks each answer against the model and each rule in NOTES.md.
import ../batcher { Batcher, Decision, Dispatch, Item, Planned, Report, Row, Settings, TimeTable }
import ./model {
  Group, Model, Prediction, groups, lengths, longest, micros, moment, sizes, without,
}

pub type Auditor {
  batcher: Batcher<Int>,
  pub readonly model: Model,
  // The items that have gone in and haven't come out, by their values.
  pub readonly waiting: Map<Int, Item<Int>> = Map(),
}

// Makes a batcher with the model's settings.
pub fn Auditor.new(take model: Model) -> Auditor {
  rows = List.filled_by(sizes.size, at => Row {
    size: sizes[at],
    times: model.grid[at].map(time => time * 1us),
  })

  batcher = Batcher<Int>.new(Settings {
    times: TimeTable.new(lengths, rows),
    workers: model.busy_until.size,
    max_padding_percent: model.percent,
    margin: model.margin * 1us,
    overrun_allowance: if model.allowance is some(time) { time * 1us } else { none },
  })

  Auditor { batcher, model }
}

// Asks for a decision, checks all that it did, and returns the next decision time.
pub fn Auditor.decide(
  edit self,
  now: Int,
  reports: [Report],
  arrivals: [Item<Int>],
  is_on_time: Bool,
) -> Int? {
  expected = @model.predict(groups(@batcher.plan()), now, reports, arrivals)
  decision = @call(now, reports, arrivals, expected.ignored)
  plan = @batcher.plan()
  check_prediction(expected, decision, plan)

  // These rules have to hold whatever the model predicts.
  rejected = decision.rejections.map(rejection => rejection.item)
  for item in arrivals {
    @waiting[item.value] = item
    if @model.is_hopeless(item, now) { expect rejected.has(item) }
  }

  if is_on_time {
    expect rejected.all(item => arrivals.has(item) or expected.let_down.has(item))
  }

  for item in rejected { expect @waiting.swap_remove(item.value) == item }
  for dispatch in decision.dispatches { @check_dispatch(dispatch, now) }
  @check_none_could_wait(decision.dispatches, groups(plan), now)
  @check_plan(plan)

  due = plan.map(batch => micros(batch.latest_start) - @model.margin)
  expect decision.next_decision.map(micros) == due.min()
  expect due.all(time => time > now)
  due.min()
}

// Calls `decide`, unless there are reports. Then it also checks the numbers, and what was ignored.
fn Auditor.call(
  edit self,
  now: Int,
  reports: [Report],
  arrivals: [Item<Int>],
  ignored: [Report],
) -> Decision<Int> {
  if reports.is_empty() { return @batcher.decide(moment(now), arrivals) }

  numbered = @batcher.decide_with_reports(moment(now), reports, arrivals)
  expect numbered.ignored == ignored
  for at, (number, _) in numbered.dispatches { expect number == @model.given_to.size + at + 1 }

  Decision {
    dispatches: numbered.dispatches.map(each => each.1),
    rejections: numbered.rejections,
    next_decision: numbered.next_decision,
  }
}

fn check_prediction(expected: Prediction, decision: Decision<Int>, plan: [Planned<Int>]) {
  expect decision.rejections == expected.rejections

  started = decision.dispatches.map(batch => Group { worker: batch.worker, items: batch.items })
  expect (started + groups(plan)).sorted_by(batch => batch.worker) == expected.plan
}

fn Auditor.check_dispatch(edit self, dispatch: Dispatch<Int>, now: Int) {
  for item in dispatch.items { expect @waiting.swap_remove(item.value) == item }

  work = @model.work(dispatch.items)
  expect now + work.duration <= work.deadline
  expect micros(dispatch.finishes_at) == now + work.duration
  expect dispatch.padded_length == longest(dispatch.items)
  expect not @model.pads_too_much(dispatch.items)
  expect @model.busy_until[dispatch.worker] <= now
  expect not @model.down.has(dispatch.worker) and not @model.owes_an_end(dispatch.worker)
  @model.start(dispatch.worker, dispatch.items, now)
}

// Checks that no batch could have waited on its own worker, or on one that starts nothing.
fn Auditor.check_none_could_wait(self, dispatches: [Dispatch<Int>], plan: [Group], now: Int) {
  for dispatch in dispatches {
    work = @model.work(dispatch.items)
    queue = [work] + @model.queue(plan, dispatch.worker)
    expect not @model.all_finish(queue, now + @model.margin + 1)
    for worker in 0..@model.busy_until.size {
      if dispatches.any(other => other.worker == worker) { continue }
      expect not @model.fits_in(@model.queue(plan, worker), work, @model.ready_later(worker, now))
    }
  }
}

// Checks that the plan has just the waiting items, and each batch's true last moment.
fn Auditor.check_plan(self, plan: [Planned<Int>]) {
  expect plan.flat_map(batch => batch.items.map(item => item.value)).sorted()
    == @waiting.keys().sorted()

  for worker in 0..@model.busy_until.size {
    queue = @model.queue(groups(plan), worker)
    for at, batch in plan.filter(each => each.worker == worker) {
      start = micros(batch.latest_start)
      expect @model.all_finish(queue[at..], start) and not @model.all_finish(queue[at..], start + 1)
    }
  }
}

// Checks that the items which have gone could leave, and that no other picked item could have too.
fn Auditor.check_leavers(self, plan: [Group], picked: [Int], gone: [Int], now: Int) {
  expect @model.may_leave(plan, gone, now)

  staying = plan.map(batch => {
    batch.items.map(item => item.value).filter(id => picked.has(id) and not gone.has(id))
  })

  // That's by itself, with the others in its batch, or with all the others.
  for left in staying {
    for id in left { expect not @model.may_leave(plan, gone + [id], now) }
    expect left.is_empty() or not @model.may_leave(plan, gone + left, now)
  }

  expect staying.all(left => left.is_empty()) or not @model.may_leave(plan, picked, now)
}

// Cancels, checks all that it did, and returns the next decision time.
pub fn Auditor.cancel(edit self, now: Int, picked: [Int]) -> Int? {
  before = groups(@batcher.plan())
  answer = @batcher.cancel(moment(now), value => picked.has(value))
  for item in answer.cancelled {
    expect picked.has(item.value) and @waiting.swap_remove(item.value) == item
  }

  gone = answer.cancelled.map(item => item.value)
  @check_leavers(before, picked, gone, now)
  expect answer.cancelled
    == before.flat_map(batch => batch.items).filter(item => gone.has(item.value))
  expect groups(@batcher.plan()) == without(before, gone)

  // Whatever may leave, a decision now would only take items off the plan that it would have
  // anyway.
  var (was, is_now) = (copy before, groups(@batcher.plan()))
  overdue = @model.take_overdue(edit was, now).flat_map(batch => batch.items)
  expect @model.take_overdue(edit is_now, now)
    .all(batch => batch.items.all(item => overdue.has(item)))

  // Only a plan with an overdue batch can be due before its worker is free.
  due = @batcher.plan().map(batch => {
    max(micros(batch.latest_start) - @model.margin, @model.busy_until[batch.worker])
  })

  @check_plan(@batcher.plan())
  expect answer.next_decision.map(micros) == due.min()
  due.min()
}
