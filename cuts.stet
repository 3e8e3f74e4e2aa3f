// How the items that the caller picks come out of a worker's plan.

part of worker

// Takes out the picked items that can leave, and returns them in the order of the plan.
pub fn Worker.cancel(
  edit self,
  picks: pure fn(T) -> Bool,
  now: MonotonicTime,
  times: TimeTable,
  max_padding: Percent,
) -> List<Item<T>> {
  proved require @obeys(times, max_padding)
  claim @obeys(times, max_padding) and @status == old @status and @margin == old @margin
  claim @start_by() >= (old self).start_kept(now)
  claim every item in result { picks(item.value) }
  claim every item: Item<T> {
    (old self).waiting_copies(item) == @waiting_copies(item) + copies(result, item)
  }

  claim (old self).cancels(picks, now, times, max_padding, result, self)
  claim @is_wanted(picks)
  claim if (old @plan).is_empty() { @plan.is_empty() }

  if not @plan.any(entry => entry.batch.items.any(item => picks(item.value))) { return [] }

  picked = @plan.map(entry => entry.batch.items.map(item => picks(item.value)))
  cuts = @choose_cuts(picked, now, times, max_padding)
  prove every at, entry in @plan { follows_picks(entry.batch.items, cuts[at], picks) } by {
    deepest_cut_leaves_unpicked(self, cuts, at, picked[at], now, times, max_padding)
    marks_follow_picks(entry.batch.items, cuts[at], picked[at], picks)
  }

  @apply_cuts(cuts, proof_only(now), proof_only(times), proof_only(max_padding))
}

// Returns a cut for each batch, which takes out picked items until no more can go. One that leaves
// may free the time or the padding that kept another, so the plan is gone through again.
fn Worker.choose_cuts(
  self,
  picked: [List<Bool>],
  now: MonotonicTime,
  times: TimeTable,
  max_padding: Percent,
) -> List<Cut> {
  proved require @obeys(times, max_padding), picked.size == @plan.size > 0
  proved require every at, entry in @plan { picked[at].size == entry.batch.items.size }
  claim @allows(result, now, times, max_padding)
  claim every at, marks in picked {
    is_within(result[at].leaving, marks) and @is_deepest(result, at, marks, now, times, max_padding)
  }

  var cuts = @plan.map(entry => entry.batch.uncut())
  prove every at, entry in @plan { entry.batch.is_cut(cuts[at], times, max_padding) } by {
    uncut_keeps_all(entry.batch.items, cuts[at].leaving)
  }

  proof same_jobs_left(cuts, jobs(@plan))
  proof order_of_deadline_is_best(jobs(@plan), jobs(@plan), @start_kept(now), @margin)
  loop {
    decreases staying(cuts)
    invariant @allows(cuts, now, times, max_padding)
    invariant every at, marks in picked { is_within(cuts[at].leaving, marks) }

    spec before = cuts
    var has_changed = false
    for at in 0..@plan.size {
      invariant every i, marks in picked { is_within(cuts[i].leaving, marks) }
      invariant if has_changed { staying(cuts) < staying(before) } else { cuts == before }
      invariant has_changed
        or every i in 0..at { @is_deepest(before, i, picked[i], now, times, max_padding) }

      if @deepen(edit cuts, at, picked[at], now, times, max_padding) { has_changed = true }
    }

    if not has_changed { return cuts }
  }
}

// Adds all of a batch's picked items to its cut, or else each that can go by itself. Returns false
// if it adds none.
fn Worker.deepen(
  self,
  edit cuts: [Cut],
  at: Size,
  picked: [Bool],
  now: MonotonicTime,
  times: TimeTable,
  max_padding: Percent,
) -> Bool {
  proved require @allows(cuts, now, times, max_padding), at < cuts.size
  proved require is_within(cuts[at].leaving, picked)
  claim @allows(cuts, now, times, max_padding) and is_within(cuts[at].leaving, picked)
  claim cuts == (old cuts).with_item_at(at, cuts[at])
  claim if result {
    staying(cuts) < staying(old cuts)
  } else {
    cuts == old cuts and @is_deepest(cuts, at, picked, now, times, max_padding)
  }

  if picked == cuts[at].leaving { return false }
  if @allowed_cut(cuts, at, picked, now, times, max_padding) is some(cut) {
    cuts[at] = cut
    return true
  }

  var has_changed = false
  for index, is_picked in picked {
    invariant @allows(cuts, now, times, max_padding) and is_within(cuts[at].leaving, picked)
    invariant cuts == (old cuts).with_item_at(at, cuts[at])
    invariant if has_changed { staying(cuts) < staying(old cuts) } else { cuts == old cuts }
    invariant has_changed or every i in 0..index {
      marks = (old cuts)[at].leaving
      marks[i]
        or not picked[i]
        or not @may_leave(old cuts, at, marks.with_item_at(i, true), now, times, max_padding)
    }

    if not is_picked or cuts[at].leaving[index] { continue }
    var leaving = copy cuts[at].leaving
    leaving[index] = true
    cuts[at] = @allowed_cut(cuts, at, leaving, now, times, max_padding) else continue
    has_changed = true
  }

  has_changed
}

// Returns a deeper cut for the batch at `at`, or none if the rest couldn't be a batch or there
// wouldn't be time for it.
fn Worker.allowed_cut(
  self,
  cuts: [Cut],
  at: Size,
  take leaving: List<Bool>,
  now: MonotonicTime,
  times: TimeTable,
  max_padding: Percent,
) -> Cut? {
  proved require @allows(cuts, now, times, max_padding), at < cuts.size
  proved require is_within(cuts[at].leaving, leaving)
  claim (result is not none) == @may_leave(cuts, at, old leaving, now, times, max_padding)
  claim if result is some(cut) {
    cut.leaving == old leaving and @allows(cuts.with_item_at(at, cut), now, times, max_padding)
  }

  cut = try @plan[at].batch.cut(leaving, times, max_padding)
  proof deeper_cut_is_due_no_sooner(@plan[at].batch, cuts[at], cut, times, max_padding)
  if @has_time_for_cut(cuts, at, cut, now) { cut } else { none }
}

// Says whether the plan could still be carried out with this cut in place of the one at `at`.
fn Worker.has_time_for_cut(self, cuts: [Cut], at: Size, cut: Cut, now: MonotonicTime) -> Bool {
  proved require at < cuts.size, not @plan.is_empty(), all_take_time(jobs_left(cuts))
  proved require all_fit(jobs_left(cuts), @start_kept(now), @margin)
  proved require if cut.job is some(job) {
    job.duration > 0s and cuts[at].job is some(before) and job.deadline >= before.deadline
  }

  claim result == all_fit(jobs_left(cuts.with_item_at(at, cut)), @start_kept(now), @margin)

  // Fewer items are never due sooner, but a table's times needn't rise, so they may take longer.
  is_slower =
    cut.job is some(job) and cuts[at].job is some(before) and job.duration > before.duration
  if not is_slower {
    proof easier_job_fits(cuts, at, cut, @start_kept(now), @margin)
    return true
  }

  var queue = cuts[..at].filter_map(each => each.job)
  if cut.job is some(slower) { queue.push(slower) }
  queue.append(cuts[at + 1..].filter_map(each => each.job))
  prove cuts.with_item_at(at, cut) == cuts[..at] + [cut] + cuts[at + 1..]
  can_start_at(queue, @start_to_keep(now), @margin)
}

// Returns the time before which a cancellation mustn't make the plan have to start. It starts
// nothing itself, and the call that does may be a margin late.
fn Worker.start_to_keep(self, now: MonotonicTime) -> MonotonicTime {
  proved require not @plan.is_empty()
  claim ticks(result) == @start_kept(now)

  // A caller that has missed a start is no longer promised that this plan will be carried out.
  if @is_behind(now) { return MonotonicTime.distant_past() }

  min(@plan[0].latest_start, max(now, @status.free_at) + @margin)
}

// Says whether jobs that run in order of deadline from `start` all finish in time.
fn can_start_at(take queue: List<Job>, start: MonotonicTime, margin: Margin) -> Bool {
  proved require all_take_time(queue), not queue.is_empty()
  claim result == all_fit(old queue, ticks(start), margin)

  queue.sort_by(job => job.deadline)
  proof order_of_deadline_is_best(old queue, queue, ticks(start), margin)
  var finish_by = MonotonicTime.distant_future() - start
  for at, job in reverse queue {
    invariant finish_by.micros()
      == last_moment(queue[at..], margin) - margin.micros() - ticks(start)
    invariant at == queue.size or last_moment(queue[at..], margin) >= ticks(start)

    proof slack_never_falls(queue, 0, at, margin)
    slack = min(job.deadline - start, finish_by) - job.duration
    if slack < 0s { return false }
    finish_by = slack - margin
  }

  true
}

// Makes all the cuts at once, since each `remove` and `insert` would take a pass over the plan.
fn Worker.apply_cuts(
  edit self,
  cuts: [Cut],
  now: ProofOnly<MonotonicTime>,
  times: ProofOnly<TimeTable>,
  max_padding: ProofOnly<Percent>,
) -> List<Item<T>> {
  proved require @obeys(times, max_padding), @allows(cuts, now, times, max_padding)
  claim @obeys(times, max_padding) and @status == old @status and @margin == old @margin
  claim @start_by() >= (old self).start_kept(now)
  claim (old self).is_cut_to(cuts, result, self)
  claim every each in @plan { is_a_rest(each.batch, old @plan, cuts) }
  claim every item in result {
    any at, entry in old @plan {
      copies(marked(entry.batch.items, cuts[at].leaving, true), item) > 0
    }
  }

  claim every item: Item<T> {
    (old self).waiting_copies(item) == @waiting_copies(item) + copies(result, item)
  }

  spec was = @plan

  // The batches that are left, in their old order.
  spec var rests = List<Batch<T>>()
  var cancelled = List<Item<T>>(), plan = List<Entry<T>>(), shrunk = List<Entry<T>>()
  for at, entry in take replace(edit @plan, []) {
    invariant every each: Batch<T> {
      rests.count_of(each) == batches(plan).count_of(each) + batches(shrunk).count_of(each)
    }

    // These two say what has been built so far, though the prover can find them by itself.
    invariant identical(cancelled, leavers(was[..at], cuts))
    invariant every each in rests { is_a_rest(each, was, cuts) }

    invariant every each in rests { each.obeys(times, max_padding) }
    invariant rests.map(each => each.job) == jobs_left(cuts[..at])
    invariant every items: List<Item<T>> {
      rests.count(each => identical(each.items, items)) == left_with(was[..at], cuts, items)
    }

    invariant every item: Item<T> {
      was[..at].sum(each => copies(each.batch.items, item))
        == rests.sum(each => copies(each.items, item)) + copies(cancelled, item)
    }

    prove identical(was[..at + 1][..at], was[..at]) and identical(was[..at + 1][at], entry)
    prove entry.batch.is_cut(cuts[at], times, max_padding) and entry.batch.obeys(times, max_padding)
    if not cuts[at].leaving.has(true) {
      proof uncut_keeps_all(entry.batch.items, cuts[at].leaving)
      spec rests = rests + [entry.batch]
      plan.push(entry)
      continue
    }

    Entry { batch: whole, latest_start, work_before } = take entry
    (gone, rest) = whole.split(cuts[at], times, max_padding)
    cancelled.append(gone)
    if take rest is some(batch) {
      spec rests = rests + [batch]
      shrunk.push(Entry { batch, latest_start, work_before })
    }
  }

  // The sort is stable, so a batch that has shrunk goes after the others that share its deadline.
  plan.append(shrunk)
  prove is_permutation(batches(plan), rests)
  plan.sort_by(entry => entry.batch.job.deadline)
  proof reordering_keeps_batches(plan, rests)
  prove is_permutation(jobs(plan), jobs_left(cuts))
  prove last_moment(jobs(plan), @margin) >= (old self).start_kept(now) by {
    if plan.size > 0 {
      order_of_deadline_is_best(jobs_left(cuts), jobs(plan), (old self).start_kept(now), @margin)
    }
  }

  spec sorted = plan
  retime(edit plan, @margin)
  prove identical(batches(plan), batches(sorted))
  proof reordering_keeps_batches(plan, rests)
  @plan = plan
  cancelled
}
