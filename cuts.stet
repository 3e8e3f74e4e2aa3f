// How the items that the caller picks come out of a worker's plan.

part of worker

// Takes out the picked items that can leave, and returns them in the order of the plan.
pub fn Worker.cancel(
  edit self,
  picks: pure fn(T) -> Bool,
  now: MonotonicTime,
  times: TimeTable,
  max_padding: Percent,
) -> List<Item<T>> {
  if not @plan.any(entry => entry.batch.items.any(item => picks(item.value))) { return [] }

  picked = @plan.map(entry => entry.batch.items.map(item => picks(item.value)))
  @apply_cuts(@choose_cuts(picked, now, times, max_padding))
}

// Returns a cut for each batch, which takes out picked items until no more can go. One that leaves
// may free the time or the padding that kept another, so the plan is gone through again.
fn Worker.choose_cuts(
  self,
  picked: [List<Bool>],
  now: MonotonicTime,
  times: TimeTable,
  max_padding: Percent,
) -> List<Cut> {
  var cuts = @plan.map(entry => entry.batch.uncut())
  loop {
    var has_changed = false
    for at in 0..@plan.size {
      if @deepen(edit cuts, at, picked[at], now, times, max_padding) { has_changed = true }
    }

    if not has_changed { return cuts }
  }
}

// Adds all of a batch's picked items to its cut, or else each that can go by itself. Returns false
// if it adds none.
fn Worker.deepen(
  self,
  edit cuts: [Cut],
  at: Size,
  picked: [Bool],
  now: MonotonicTime,
  times: TimeTable,
  max_padding: Percent,
) -> Bool {
  if picked == cuts[at].leaving { return false }
  if @allowed_cut(cuts, at, picked, now, times, max_padding) is some(cut) {
    cuts[at] = cut
    return true
  }

  var has_changed = false
  for index, is_picked in picked {
    if not is_picked or cuts[at].leaving[index] { continue }
    var leaving = copy cuts[at].leaving
    leaving[index] = true
    cuts[at] = @allowed_cut(cuts, at, leaving, now, times, max_padding) else continue
    has_changed = true
  }

  has_changed
}

// Returns a deeper cut for the batch at `at`, or none if the rest couldn't be a batch or there
// wouldn't be time for it.
fn Worker.allowed_cut(
  self,
  cuts: [Cut],
  at: Size,
  take leaving: List<Bool>,
  now: MonotonicTime,
  times: TimeTable,
  max_padding: Percent,
) -> Cut? {
  cut = try @plan[at].batch.cut(leaving, times, max_padding)
  if @has_time_for_cut(cuts, at, cut, now) { cut } else { none }
}

// Says whether the plan could still be carried out with this cut in place of the one at `at`.
fn Worker.has_time_for_cut(self, cuts: [Cut], at: Size, cut: Cut, now: MonotonicTime) -> Bool {
  // Fewer items are never due sooner, but a table's times needn't rise, so they may take longer.
  job = cut.job else return true
  if cuts[at].job is some(before) and job.duration <= before.duration { return true }

  var queue = cuts[..at].filter_map(each => each.job)
  queue.push(job)
  queue.append(cuts[at + 1..].filter_map(each => each.job))
  can_start_at(queue, @start_to_keep(now), @margin)
}

// Returns the time before which a cancellation mustn't make the plan have to start. It starts
// nothing itself, and the call that does may be a margin late.
fn Worker.start_to_keep(self, now: MonotonicTime) -> MonotonicTime {
  // A caller that has missed a start is no longer promised that this plan will be carried out.
  if @is_behind(now) { return MonotonicTime.distant_past() }

  safe = max(now, @status.free_at) + @margin
  if @plan.first() is some(first) { min(first.latest_start, safe) } else { safe }
}

// Says whether jobs that run in order of deadline from `start` all finish in time.
fn can_start_at(take queue: List<Job>, start: MonotonicTime, margin: Margin) -> Bool {
  queue.sort_by(job => job.deadline)
  var finish_by = MonotonicTime.distant_future() - start
  for job in reverse queue {
    slack = min(job.deadline - start, finish_by) - job.duration
    if slack < 0s { return false }
    finish_by = slack - margin
  }

  true
}

// Makes all the cuts at once, since each `remove` and `insert` would take a pass over the plan.
fn Worker.apply_cuts(edit self, cuts: [Cut]) -> List<Item<T>> {
  var cancelled = List<Item<T>>(), plan = List<Entry<T>>(), shrunk = List<Entry<T>>()
  for at, entry in take replace(edit @plan, []) {
    if not cuts[at].leaving.has(true) {
      plan.push(entry)
      continue
    }

    Entry { batch: whole, latest_start, work_before } = take entry
    (gone, rest) = whole.split(cuts[at])
    cancelled.append(gone)
    if take rest is some(batch) { shrunk.push(Entry { batch, latest_start, work_before }) }
  }

  // The sort is stable, so a batch that has shrunk goes after the others that share its deadline.
  plan.append(shrunk)
  plan.sort_by(entry => entry.batch.job.deadline)
  retime(edit plan, @margin)
  @plan = plan
  cancelled
}
