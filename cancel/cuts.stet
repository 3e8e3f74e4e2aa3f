// How the items that the caller picks come out of a worker's plan. Start here to read this folder.
//
// A Cut, from batch.stet, says which items leave one batch. The rest may then be slower, or be due
// later and so run later, which can take time that other batches need. So `Worker.cancel` first
// chooses a cut for each batch, with the plan untouched, and then applies them all at once.
// Each batch has a floor, and the plan is in time if no batch's last moment falls below that.
//
// - This file chooses the cuts, by trying ever deeper ones on a Draft, and applies them.
// - draft.stet says whether the plan would be in time after some cuts. It knows only their jobs.
// - span_tree.stet lets a Draft say so again after each try, without a pass over the plan.
// - cut_terms.stet has the terms and the lemmas for this file's claims.

part of worker

// What a call of `cancel` asks of one worker's plan, and what its cuts have to keep to.
data Request {
  // For each batch, whether each of its items is picked.
  picked_by_batch: List<List<Bool>>,
  now: MonotonicTime,
  times: read TimeTable,
  max_padding: Percent,
}

// What's left of a batch, and where it goes.
data Rest<T: Owned> { batch: Batch<T>, rank: Rank }

// Takes out the picked items that can leave, and returns them in the order of the plan.
pub fn Worker.cancel(
  edit self,
  picks: pure fn(T) -> Bool,
  now: MonotonicTime,
  times: TimeTable,
  max_padding: Percent,
) -> List<Item<T>> {
  proved require @obeys(times, max_padding)
  claim @obeys(times, max_padding) and @status == old @status and @margin == old @margin
  claim (old self).keeps_first_floor(self, now) and (old self).keeps_starts(self, now)
  claim every item in result { picks(item.value) }
  claim every item: Item<T> {
    (old self).waiting_copies(item) == @waiting_copies(item) + copies(result, item)
  }

  claim (old self).cancels(picks, now, times, max_padding, result, self)
  claim @is_wanted(picks)
  claim if (old @plan).is_empty() { @plan.is_empty() }

  if not @plan.any(entry => entry.batch.items.any(item => picks(item.value))) { return [] }

  picked_by_batch = @plan.map(entry => entry.batch.items.map(item => picks(item.value)))
  request = Request { picked_by_batch, now, times, max_padding }
  cuts = @choose_cuts(request)
  prove every at, entry in @plan { follows_picks(entry.batch.items, cuts[at], picks) } by {
    deepest_cut_leaves_unpicked(self, cuts, at, request)
    marks_follow_picks(entry.batch.items, cuts[at], request.picked_by_batch[at], picks)
  }

  cancelled = @apply_cuts(cuts, request)
  proof floors_keep_starts(old self, self, cuts, now)
  cancelled
}

// Returns a cut for each batch, which takes out picked items until no more can go. One that leaves
// may free the time or the padding that kept another, so the plan is gone through again.
fn Worker.choose_cuts(self, request: Request) -> List<Cut> {
  proved require @suits(request)
  claim @allows(result, request)
  claim every at, picked in request.picked_by_batch {
    is_within(result[at].leaving, picked) and @is_deepest(result, at, request)
  }

  var draft = @first_draft(request)
  loop {
    decreases staying(draft.cuts)

    // The draft is one that could be applied at every step.
    invariant @is_drafted(draft, request) and draft.is_in_time()

    spec before = draft.cuts
    var has_changed = false
    visits = @order_of_visits(draft.cuts, request)
    for index, at in visits {
      invariant if has_changed {
        staying(draft.cuts) < staying(before)
      } else {
        draft.cuts == before
      }

      invariant has_changed or every i in visits[..index] { @is_deepest(before, i, request) }

      if @deepen(edit draft, at, request) { has_changed = true }
    }

    if not has_changed { return draft.cuts }
  }
}

// Takes all the picked items out of each batch whose rest can still be one. If there isn't time for
// all of that, it takes none out.
fn Worker.first_draft(self, request: Request) -> Draft {
  proved require @suits(request)
  claim @is_drafted(result, request) and result.is_in_time()

  var cuts = List<Cut>()
  for at, entry in @plan {
    invariant cuts.size == at and every i, cut in cuts {
      request.permits(@plan[i].batch, cut) and is_within(cut.leaving, request.picked_by_batch[i])
    }

    batch = entry.batch
    picked = request.picked_by_batch[at]
    cut = if picked.has(true) {
      batch.cut(picked, request.times, request.max_padding)
    } else {
      none
    }

    proof uncut_keeps_all(batch.items, batch.uncut().leaving)
    cuts.push(cut else batch.uncut())
  }

  hopeful = @draft(cuts, request)
  if hopeful.is_in_time() { return hopeful }

  uncut = @plan.map(entry => entry.batch.uncut())
  prove every at, entry in @plan { request.permits(entry.batch, uncut[at]) } by {
    uncut_keeps_all(entry.batch.items, uncut[at].leaving)
  }

  proof uncut_plan_leaves_time(self, uncut, request.now)
  @draft(uncut, request)
}

// Returns a draft with these cuts, and a rank for each deadline that a deeper one could give.
fn Worker.draft(self, take cuts: List<Cut>, request: Request) -> Draft {
  proved require cuts.size == request.picked_by_batch.size == @plan.size
  proved require every at, entry in @plan {
    request.permits(entry.batch, cuts[at])
      and is_within(cuts[at].leaving, request.picked_by_batch[at])
  }

  claim result.cuts == old cuts and @is_drafted(result, request)

  var spare = List<Rank>()
  for position, entry in @plan {
    invariant every at in 0..position {
      cuts[at].leaving == request.picked_by_batch[at] or can_shrink(@plan[at].batch, at, spare)
    }

    if cuts[position].leaving == request.picked_by_batch[position] { continue }
    spare.append(entry.batch.items.map(item => Rank {
      deadline: item.deadline,
      has_shrunk: true,
      position,
    }))
  }

  Draft.new(cuts, @work_out_floors(request.now), @margin, spare)
}

// Lists the batches that still have picked items, by the deadlines that cuts would give them.
//
// A batch that gets slower only frees time before its new deadline, and only needs more from then
// on. So the latest go first, or each pass over the plan might only make way for one more.
fn Worker.order_of_visits(self, cuts: [Cut], request: Request) -> List<Size> {
  proved require @suits(request), cuts.size == @plan.size
  proved require every at, entry in @plan { cuts[at].leaving.size == entry.batch.items.size }
  claim every at in result { at < @plan.size }
  claim every at, cut in cuts {
    cut.leaving == request.picked_by_batch[at] or any other in result { other == at }
  }

  var visits = List<(MonotonicTime, Size)>()
  for at, entry in @plan {
    invariant every visit in visits { visit.1 < @plan.size }
    invariant every i in 0..at {
      cuts[i].leaving == request.picked_by_batch[i] or any visit in visits { visit.1 == i }
    }

    picked = request.picked_by_batch[at]
    if cuts[at].leaving == picked { continue }

    // Its picked items may leave singly, or all together if that leaves a batch.
    singly = entry.batch.second_deadline(cuts[at].leaving)
    if entry.batch.cut(picked, request.times, request.max_padding) is some(cut) {
      together = cut.job?.deadline else MonotonicTime.distant_future()
      visits.push((together, at))
      if together <= singly { continue }
    }

    visits.push((singly, at))
  }

  visits.sort_with((a, b) => a.0 > b.0)
  visits.map(visit => visit.1)
}

// Adds all of a batch's picked items to its cut, or else each that can go by itself. Returns false
// if it adds none.
fn Worker.deepen(self, edit draft: Draft, at: Size, request: Request) -> Bool {
  proved require @is_drafted(draft, request), draft.is_in_time()
  proved require at < @plan.size
  claim @is_drafted(draft, request) and draft.is_in_time()
  claim if result {
    staying(draft.cuts) < staying(old draft.cuts)
  } else {
    draft.cuts == old draft.cuts and @is_deepest(draft.cuts, at, request)
  }

  picked = request.picked_by_batch[at]
  if picked == draft.cuts[at].leaving { return false }
  if @try_leaving(edit draft, at, picked, request) { return true }

  spec was = draft.cuts
  var has_changed = false
  for index, is_picked in picked {
    invariant if has_changed { staying(draft.cuts) < staying(was) } else { draft.cuts == was }
    invariant has_changed or every i in 0..index {
      marks = was[at].leaving
      marks[i] or not picked[i] or not @may_leave(was, at, marks.with_item_at(i, true), request)
    }

    if not is_picked or draft.cuts[at].leaving[index] { continue }
    var leaving = copy draft.cuts[at].leaving
    leaving[index] = true
    if @try_leaving(edit draft, at, leaving, request) { has_changed = true }
  }

  has_changed
}

// Deepens the cut of the batch at `at`, unless the rest couldn't be a batch or there wouldn't be
// time for it.
fn Worker.try_leaving(
  self,
  edit draft: Draft,
  at: Size,
  take leaving: List<Bool>,
  request: Request,
) -> Bool {
  proved require @is_drafted(draft, request), draft.is_in_time()
  proved require at < @plan.size, leaving != draft.cuts[at].leaving
  proved require is_within(draft.cuts[at].leaving, leaving)
  proved require is_within(leaving, request.picked_by_batch[at])
  claim @is_drafted(draft, request) and draft.is_in_time()
  claim result == @may_leave(old draft.cuts, at, old leaving, request)
  claim if result {
    staying(draft.cuts) < staying(old draft.cuts)
  } else {
    draft.cuts == old draft.cuts
  }

  cut = @plan[at].batch.cut(leaving, request.times, request.max_padding) else return false
  draft.try_cut(at, cut)
}

// Returns each batch's floor. A cancellation starts nothing itself, and the call that does may be a
// margin late. An overdue batch will come off the plan anyway, so it only has to stay on the clock.
fn Worker.work_out_floors(self, now: MonotonicTime) -> List<MonotonicTime> {
  claim result == @start_floors(now)

  proof latest_starts_rise(self)
  overdue = @first_in_time(now)
  var floors = List.filled(overdue, MonotonicTime.distant_past())
  if @plan.get(overdue) is some(first) {
    floors.grow_to(@plan.size, min(first.latest_start, max(now, @status.free_at) + @margin))
  }

  floors
}

// Makes all the cuts at once, since each `remove` and `insert` would take a pass over the plan.
fn Worker.apply_cuts(edit self, cuts: [Cut], request: Request) -> List<Item<T>> {
  proved require @obeys(request.times, request.max_padding), @allows(cuts, request)
  claim @obeys(request.times, request.max_padding)
  claim @status == old @status and @margin == old @margin
  claim (old self).is_cut_to(cuts, result, self)
  claim every each in @plan {
    is_a_rest(each, old @plan, cuts, (old self).start_floors(request.now))
  }

  claim every item in result {
    any at, entry in old @plan {
      copies(marked(entry.batch.items, cuts[at].leaving, true), item) > 0
    }
  }

  claim every item: Item<T> {
    (old self).waiting_copies(item) == @waiting_copies(item) + copies(result, item)
  }

  spec was = @plan
  var cancelled = List<Item<T>>(), rests = List<Rest<T>>()
  for at, entry in take replace(edit @plan, []) {
    // These say what has been built so far.
    invariant identical(cancelled, leavers(was[..at], cuts))
    invariant lists_rests(rests, was[..at], cuts)

    invariant every each in rests { each.batch.obeys(request.times, request.max_padding) }
    invariant every items: List<Item<T>> {
      rests.count(each => identical(each.batch.items, items)) == left_with(was[..at], cuts, items)
    }

    invariant every item: Item<T> {
      was[..at].sum(each => copies(each.batch.items, item))
        == rests.sum(each => copies(each.batch.items, item)) + copies(cancelled, item)
    }

    prove identical(was[..at + 1][..at], was[..at]) and identical(was[..at + 1][at], entry)
    prove request.permits(entry.batch, cuts[at])
    prove entry.batch.obeys(request.times, request.max_padding)
    (gone, rest) =
      entry.batch.split(cuts[at], proof_only(request.times), proof_only(request.max_padding))
    cancelled.append(gone)
    if take rest is some(batch) and rank_of(cuts[at], at) is some(rank) {
      rests.push(Rest { batch, rank })
    }
  }

  spec unsorted = rests
  rests.sort_by(each => each.rank)
  spec sorted = rests
  proof sorting_keeps_rests(sorted, unsorted, was, cuts)
  proof sorted_rests_are_safe(sorted, was, cuts, (old self).start_floors(request.now), @margin)

  var plan = List<Entry<T>>()
  for at, each in take rests {
    invariant identical(plan.map(entry => entry.batch), sorted[..at].map(other => other.batch))

    plan.push(Entry<T>.untimed(each.batch))
  }

  prove identical(plan.map(entry => entry.batch), sorted.map(each => each.batch))
  prove jobs(plan) == sorted.map(each => each.batch.job)
  retime(edit plan, @margin)
  prove identical(plan.map(entry => entry.batch), sorted.map(each => each.batch))
  prove every at, entry in plan { identical(entry.batch, sorted[at].batch) }
  @plan = plan
  cancelled
}
