// The terms that the claims about cuts are written in, and their lemmas. None of this is compiled.

part of worker

// The earliest that a cancellation may make each batch have to start. Those that aren't overdue are
// treated as a plan of their own.
spec fn Worker.start_floors(self, now: MonotonicTime) -> [MonotonicTime] {
  first = @plan.get(@overdue_count(now)) else return @plan.map(_ => MonotonicTime.distant_past())
  floor = min(first.latest_start, max(now, @status.free_at) + @margin)
  @plan.map(entry => if entry.latest_start < @ready_at(now) {
    MonotonicTime.distant_past()
  } else {
    floor
  })
}

// Says whether the plan in `after` needn't start before the first floor of this one, which is the
// lowest. An empty plan has no floor, and stays empty.
pub spec fn Worker.keeps_first_floor(self, after: Worker<T>, now: MonotonicTime) -> Bool {
  opaque

  // This is all that the claims about an on-time call need, and they're slow to prove without it.
  claim if result and @plan.first() is some(first) and first.latest_start >= @ready_at(now) {
    after.start_by() >= ticks(min(first.latest_start, max(now, @status.free_at) + @margin))
  }

  floor = @start_floors(now).first() else return after.plan.is_empty()
  after.start_by() >= ticks(floor)
}

// Says whether no item is overdue unless it already was, either now or at any time within the
// margin by which no more of the worker's batches would have been overdue anyway.
pub spec fn Worker.keeps_starts(self, after: Worker<T>, now: MonotonicTime) -> Bool {
  opaque
  @adds_no_overdue(after, now, now) and every later: MonotonicTime {
    later - now > @margin
      or not @has_no_more_overdue(later, now)
      or @adds_no_overdue(after, now, later)
  }
}

// Says whether every item that's overdue in `after`, at a later time, already was.
pub spec fn Worker.adds_no_overdue(
  self,
  after: Worker<T>,
  now: MonotonicTime,
  later: MonotonicTime,
) -> Bool {
  every rest in after.plan {
    rest.latest_start >= after.ready_at(later) or every item in rest.batch.items {
      any entry in @plan {
        entry.latest_start < @ready_at(now) and copies(entry.batch.items, item) > 0
      }
    }
  }
}

// Says whether every batch that can start in time now still could at a later time.
pub spec fn Worker.has_no_more_overdue(self, later: MonotonicTime, now: MonotonicTime) -> Bool {
  every entry in @plan {
    entry.latest_start < @ready_at(now) or entry.latest_start >= @ready_at(later)
  }
}

// Says whether a request has a mark for each item in the plan, which keeps to its table and limit.
spec fn Worker.suits(self, request: Request) -> Bool {
  @obeys(request.times, request.max_padding)
    and request.picked_by_batch.size == @plan.size
    and every at, entry in @plan { request.picked_by_batch[at].size == entry.batch.items.size }
}

// Says whether what a cut leaves of a batch would keep to the table and the padding limit.
spec fn Request.permits<T: Owned>(self, batch: Batch<T>, cut: Cut) -> Bool {
  batch.is_cut(cut, @times, @max_padding)
}

// Says whether each batch has a cut that's permitted, and there's time for all of those.
spec fn Worker.allows(self, cuts: [Cut], request: Request) -> Bool {
  cuts.size == @plan.size
    and (every at, entry in @plan { request.permits(entry.batch, cuts[at]) })
    and leaves_time(cuts, @start_floors(request.now), @margin)
}

// Says whether a draft takes only picked items out of this plan, and has ranks for deeper cuts.
spec fn Worker.is_drafted(self, draft: Draft, request: Request) -> Bool {
  draft.cuts.size == request.picked_by_batch.size == @plan.size
    and draft.floors == @start_floors(request.now)
    and draft.margin == @margin
    and every at, entry in @plan {
      (cut, picked) = (draft.cuts[at], request.picked_by_batch[at])
      request.permits(entry.batch, cut)
        and is_within(cut.leaving, picked)
        and (cut.leaving == picked or can_shrink(entry.batch, at, draft.ranks))
    }
}

spec fn can_shrink<T: Owned>(batch: Batch<T>, position: Int, ranks: [Rank]) -> Bool {
  every item in batch.items {
    any rank in ranks {
      rank.deadline == item.deadline and rank.has_shrunk and rank.position == position
    }
  }
}

// Says whether these items could leave the batch at `at`, with the other cuts as they are.
spec fn Worker.may_leave(self, cuts: [Cut], at: Int, leaving: [Bool], request: Request) -> Bool {
  0 <= at < cuts.size and @plan.get(at) is some(entry) and any cut: Cut {
    cut.leaving == leaving
      and request.permits(entry.batch, cut)
      and leaves_time(cuts.with_item_at(at, cut), @start_floors(request.now), @margin)
  }
}

// Says whether the picked items that stay in a batch could leave neither together nor singly.
spec fn Worker.is_deepest(self, cuts: [Cut], at: Int, request: Request) -> Bool {
  cuts.get(at) is some(cut)
    and request.picked_by_batch.get(at) is some(picked)
    and (cut.leaving == picked or not @may_leave(cuts, at, picked, request))
    and every index, leaves in cut.leaving {
      leaves
        or picked.get(index) != true
        or not @may_leave(cuts, at, cut.leaving.with_item_at(index, true), request)
    }
}

spec fn is_within(some_marks: [Bool], marks: [Bool]) -> Bool {
  some_marks.size == marks.size and every at, mark in some_marks { not mark or marks[at] }
}

spec fn staying(cuts: [Cut]) -> Int { cuts.sum(cut => cut.leaving.count(leaves => not leaves)) }

// The items that leave these batches.
spec fn leavers<T: Owned>(plan: [Entry<T>], cuts: [Cut]) -> [Item<T>] {
  last = plan.last() else return []
  cut = cuts.get(plan.size - 1) else return []
  leavers(plan[..plan.size - 1], cuts) + marked(last.batch.items, cut.leaving, true)
}

// How many of these batches are left with just these items, in this order. An empty one goes.
spec fn left_with<T: Owned>(plan: [Entry<T>], cuts: [Cut], items: [Item<T>]) -> Int {
  last = plan.last() else return 0
  cut = cuts.get(plan.size - 1) else return 0
  earlier = left_with(plan[..plan.size - 1], cuts, items)
  is_match = not items.is_empty() and identical(marked(last.batch.items, cut.leaving, false), items)
  if is_match { earlier + 1 } else { earlier }
}

// Says whether this is what's left of one of the batches, and can start as late as that has to.
spec fn is_a_rest<T: Owned>(
  rest: Entry<T>,
  plan: [Entry<T>],
  cuts: [Cut],
  floors: [MonotonicTime],
) -> Bool {
  any at, entry in plan {
    cuts.get(at) is some(cut)
      and cut.job is not none
      and identical(rest.batch.items, marked(entry.batch.items, cut.leaving, false))
      and floors.get(at) is some(start)
      and rest.latest_start >= start
  }
}

// Says whether each batch that's left is listed once, with its rank.
spec fn lists_rests<T: Owned>(rests: [Rest<T>], plan: [Entry<T>], cuts: [Cut]) -> Bool {
  plan.size <= cuts.size
    and (every j in 0..rests.size {
      every i in 0..j { rests[i].rank.position != rests[j].rank.position }
    })
    and (every rest in rests {
      at = rest.rank.position
      at < plan.size
        and rank_of(cuts[at], at) == rest.rank
        and cuts[at].job == rest.batch.job
        and identical(rest.batch.items, marked(plan[at].batch.items, cuts[at].leaving, false))
    })
    and every at in 0..plan.size {
      cuts[at].job is none or any rest in rests { rest.rank.position == at }
    }
}

// Says whether the items that leave are handed back in the order of the plan, and the rest of each
// batch is still one batch, with its items in the same order.
spec fn Worker.is_cut_to(self, cuts: [Cut], cancelled: [Item<T>], after: Worker<T>) -> Bool {
  identical(cancelled, leavers(@plan, cuts)) and every items: List<Item<T>> {
    after.batches().count(each => identical(each.items, items)) == left_with(@plan, cuts, items)
  }
}

spec fn Worker.has_picked(self, picks: pure fn(T) -> Bool) -> Bool {
  any entry in @plan {
    any item in entry.batch.items { picks(item.value) }
  }
}

// Says whether every batch has an item that isn't picked.
pub spec fn Worker.is_wanted(self, picks: pure fn(T) -> Bool) -> Bool {
  every entry in @plan {
    any item in entry.batch.items { not picks(item.value) }
  }
}

// Says whether picked items are taken out until no more can go.
pub spec fn Worker.cancels(
  self,
  picks: pure fn(T) -> Bool,
  now: MonotonicTime,
  times: TimeTable,
  max_padding: Percent,
  cancelled: [Item<T>],
  after: Worker<T>,
) -> Bool {
  opaque
  if not @has_picked(picks) { return cancelled.is_empty() and identical(after, self) }

  picked_by_batch = @plan.map(entry => entry.batch.items.map(item => picks(item.value)))
  request = Request { picked_by_batch, now, times, max_padding }
  any cuts: List<Cut> {
    @allows(cuts, request)
      and @is_cut_to(cuts, cancelled, after)
      and every at, picked in picked_by_batch {
        is_within(cuts[at].leaving, picked) and @is_deepest(cuts, at, request)
      }
  }
}

proof fn latest_starts_rise<T: Owned>(worker: Worker<T>) {
  claim every j in 0..worker.plan.size {
    every i in 0..j { worker.plan[i].latest_start <= worker.plan[j].latest_start }
  } by {
    all = jobs(worker.plan)
    slack_never_falls(all, i, j, worker.margin)
  }
}

proof fn floors_keep_starts<T: Owned>(
  before: Worker<T>,
  after: Worker<T>,
  cuts: [Cut],
  now: MonotonicTime,
) {
  require after.status == before.status, after.margin == before.margin
  require every each in after.plan { is_a_rest(each, before.plan, cuts, before.start_floors(now)) }
  claim before.keeps_starts(after, now)
  claim before.keeps_first_floor(after, now)

  latest_starts_rise(before)
  prove every later: MonotonicTime {
    if later - now <= before.margin and before.has_no_more_overdue(later, now) {
      before.adds_no_overdue(after, now, later)
    }
  } by {
    floors_keep_starts_at(before, after, cuts, now, later)
  }
}

proof fn floors_keep_starts_at<T: Owned>(
  before: Worker<T>,
  after: Worker<T>,
  cuts: [Cut],
  now: MonotonicTime,
  later: MonotonicTime,
) {
  require after.status == before.status, after.margin == before.margin
  require every each in after.plan { is_a_rest(each, before.plan, cuts, before.start_floors(now)) }
  require later - now <= before.margin, before.has_no_more_overdue(later, now)
  claim before.adds_no_overdue(after, now, later)

  floors = before.start_floors(now)
  prove every at, entry in before.plan {
    entry.latest_start < before.ready_at(now) or floors[at] >= after.ready_at(later)
  }

  prove every at, entry in before.plan {
    if cuts.get(at) is some(cut) {
      every item in marked(entry.batch.items, cut.leaving, false) {
        copies(entry.batch.items, item) > 0
      }
    }
  }
}

proof fn uncut_plan_leaves_time<T: Owned>(worker: Worker<T>, cuts: [Cut], now: MonotonicTime) {
  require cuts.size == worker.plan.size
  require every at, entry in worker.plan {
    cuts[at].job == entry.batch.job and not cuts[at].leaving.has(true)
  }

  claim leaves_time(cuts, worker.start_floors(now), worker.margin)

  (all, floors) = (jobs(worker.plan), worker.start_floors(now))
  order = range_list(0, all.size).map(position => Booking {
    rank: Rank { deadline: all[position].deadline, has_shrunk: false, position },
    duration: all[position].duration,
    floor: floors[position],
  })

  prove jobs_of(order) == all
  latest_starts_rise(worker)
  order_decides(order, cuts, floors, worker.margin)
}

// A whole batch can always go.
proof fn deepest_cut_leaves_unpicked<T: Owned>(
  worker: Worker<T>,
  cuts: [Cut],
  at: Int,
  request: Request,
) {
  require worker.allows(cuts, request), worker.is_deepest(cuts, at, request)
  require is_within(cuts[at].leaving, request.picked_by_batch[at])

  picked = request.picked_by_batch[at]
  claim cuts[at].job is none or picked.has(false)

  if not picked.has(false) {
    (batch, whole) = (worker.plan[at].batch, Cut { leaving: picked, job: none })
    whole_batch_can_go(cuts, at, whole, worker.start_floors(request.now), worker.margin)
    prove marked(batch.items, picked, false).is_empty()
  }
}

// Says whether only picked items leave, and the rest, if there are any, aren't all picked.
spec fn follows_picks<T: Owned>(items: [Item<T>], cut: Cut, picks: pure fn(T) -> Bool) -> Bool {
  (every item in marked(items, cut.leaving, true) { picks(item.value) })
    and (cut.job is none or any item in marked(items, cut.leaving, false) { not picks(item.value) })
}

proof fn marks_follow_picks<T: Owned>(
  items: [Item<T>],
  cut: Cut,
  picked: [Bool],
  picks: pure fn(T) -> Bool,
) {
  require picked == items.map(item => picks(item.value)), is_within(cut.leaving, picked)
  require cut.job is none or picked.has(false)
  claim follows_picks(items, cut, picks)
}

proof fn sorting_keeps_rests<T: Owned>(
  sorted: [Rest<T>],
  rests: [Rest<T>],
  plan: [Entry<T>],
  cuts: [Cut],
) {
  require is_permutation(sorted, rests), lists_rests(rests, plan, cuts)
  claim lists_rests(sorted, plan, cuts)
  claim every items: List<Item<T>> {
    sorted.map(each => each.batch).count(each => identical(each.items, items))
      == rests.count(each => identical(each.batch.items, items))
  }

  claim every item: Item<T> {
    sorted.map(each => each.batch).sum(each => copies(each.items, item))
      == rests.sum(each => copies(each.batch.items, item))
  }
}

proof fn sorted_rests_are_safe<T: Owned>(
  rests: [Rest<T>],
  plan: [Entry<T>],
  cuts: [Cut],
  floors: [MonotonicTime],
  margin: Margin,
) {
  require lists_rests(rests, plan, cuts), rests.sorted((a, b) => a.rank < b.rank)
  require plan.size == cuts.size == floors.size, leaves_time(cuts, floors, margin)

  all = rests.map(each => each.batch.job)
  claim is_by_deadline(all) and last_moment(all, margin) >= 0
  claim every at, rest in rests {
    last_moment(all[at..], margin) >= ticks(floors[rest.rank.position])
  }

  order = rests.map(rest => Booking {
    rank: rest.rank,
    duration: rest.batch.job.duration,
    floor: floors.get(rest.rank.position) else MonotonicTime.distant_past(),
  })

  prove jobs_of(order) == all
  order_decides(order, cuts, floors, margin)
}
