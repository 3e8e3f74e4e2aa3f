// The terms that the claims in cuts.stet are written in, and their lemmas. None of this is
// compiled.

part of worker

spec fn jobs_left(cuts: [Cut]) -> [Job] { cuts.filter_map(cut => cut.job) }

spec fn batches<T: Owned>(plan: [Entry<T>]) -> [Batch<T>] { plan.map(entry => entry.batch) }

// The earliest that a cancellation may make the plan have to start.
pub spec fn Worker.start_kept(self, now: MonotonicTime) -> Int {
  if @is_behind(now) { return 0 }
  min(@start_by(), max(ticks(now), ticks(@status.free_at)) + @margin.micros())
}

// Says whether each batch has a cut that leaves a proper batch, and there's time for all of those.
spec fn Worker.allows(
  self,
  cuts: [Cut],
  now: MonotonicTime,
  times: TimeTable,
  max_padding: Percent,
) -> Bool {
  cuts.size == @plan.size
    and (every at, entry in @plan { entry.batch.is_cut(cuts[at], times, max_padding) })
    and all_fit(jobs_left(cuts), @start_kept(now), @margin)
}

// Says whether these items could leave the batch at `at`, with the other cuts as they are.
spec fn Worker.may_leave(
  self,
  cuts: [Cut],
  at: Int,
  leaving: [Bool],
  now: MonotonicTime,
  times: TimeTable,
  max_padding: Percent,
) -> Bool {
  0 <= at < cuts.size and @plan.get(at) is some(entry) and any cut: Cut {
    cut.leaving == leaving
      and entry.batch.is_cut(cut, times, max_padding)
      and all_fit(jobs_left(cuts.with_item_at(at, cut)), @start_kept(now), @margin)
  }
}

// Says whether the picked items that stay in a batch could leave neither together nor singly.
spec fn Worker.is_deepest(
  self,
  cuts: [Cut],
  at: Int,
  picked: [Bool],
  now: MonotonicTime,
  times: TimeTable,
  max_padding: Percent,
) -> Bool {
  cuts.get(at) is some(cut)
    and (cut.leaving == picked or not @may_leave(cuts, at, picked, now, times, max_padding))
    and every index, leaves in cut.leaving {
      leaves
        or picked.get(index) != true
        or not @may_leave(cuts, at, cut.leaving.with_item_at(index, true), now, times, max_padding)
    }
}

spec fn is_within(some_marks: [Bool], marks: [Bool]) -> Bool {
  some_marks.size == marks.size and every at, mark in some_marks { not mark or marks[at] }
}

spec fn staying(cuts: [Cut]) -> Int { cuts.sum(cut => cut.leaving.count(leaves => not leaves)) }

// The items that leave these batches.
spec fn leavers<T: Owned>(plan: [Entry<T>], cuts: [Cut]) -> [Item<T>] {
  last = plan.last() else return []
  cut = cuts.get(plan.size - 1) else return []
  leavers(plan[..plan.size - 1], cuts) + marked(last.batch.items, cut.leaving, true)
}

// How many of these batches are left with just these items, in this order. An empty one goes.
spec fn left_with<T: Owned>(plan: [Entry<T>], cuts: [Cut], items: [Item<T>]) -> Int {
  last = plan.last() else return 0
  cut = cuts.get(plan.size - 1) else return 0
  earlier = left_with(plan[..plan.size - 1], cuts, items)
  is_match = not items.is_empty() and identical(marked(last.batch.items, cut.leaving, false), items)
  if is_match { earlier + 1 } else { earlier }
}

spec fn is_a_rest<T: Owned>(batch: Batch<T>, plan: [Entry<T>], cuts: [Cut]) -> Bool {
  any at, entry in plan {
    cuts.get(at) is some(cut)
      and cut.job is not none
      and identical(batch.items, marked(entry.batch.items, cut.leaving, false))
  }
}

// Says whether the items that leave are handed back in the order of the plan, and the rest of each
// batch is still one batch, with its items in the same order.
spec fn Worker.is_cut_to(self, cuts: [Cut], cancelled: [Item<T>], after: Worker<T>) -> Bool {
  identical(cancelled, leavers(@plan, cuts)) and every items: List<Item<T>> {
    after.batches().count(each => identical(each.items, items)) == left_with(@plan, cuts, items)
  }
}

spec fn Worker.has_picked(self, picks: pure fn(T) -> Bool) -> Bool {
  any entry in @plan {
    any item in entry.batch.items { picks(item.value) }
  }
}

// Says whether every batch has an item that isn't picked.
pub spec fn Worker.is_wanted(self, picks: pure fn(T) -> Bool) -> Bool {
  every entry in @plan {
    any item in entry.batch.items { not picks(item.value) }
  }
}

// Says whether picked items are taken out until no more can go.
pub spec fn Worker.cancels(
  self,
  picks: pure fn(T) -> Bool,
  now: MonotonicTime,
  times: TimeTable,
  max_padding: Percent,
  cancelled: [Item<T>],
  after: Worker<T>,
) -> Bool {
  opaque
  if not @has_picked(picks) { return cancelled.is_empty() and identical(after, self) }

  any cuts: List<Cut> {
    @allows(cuts, now, times, max_padding)
      and @is_cut_to(cuts, cancelled, after)
      and every at, entry in @plan {
        picked = entry.batch.items.map(item => picks(item.value))
        is_within(cuts[at].leaving, picked)
          and @is_deepest(cuts, at, picked, now, times, max_padding)
      }
  }
}

// A job that takes no longer, and is due no sooner, fits wherever the one before did.
proof fn easier_job_fits(cuts: [Cut], at: Int, cut: Cut, start: Int, margin: Duration) {
  require margin >= 0s, 0 <= at < cuts.size, all_take_time(jobs_left(cuts))
  require all_fit(jobs_left(cuts), start, margin)
  require if cut.job is some(job) {
    cuts[at].job is some(before)
      and 0s < job.duration <= before.duration
      and job.deadline >= before.deadline
  }

  claim all_fit(jobs_left(cuts.with_item_at(at, cut)), start, margin)
}

proof fn same_jobs_left(cuts: [Cut], all: [Job]) {
  require cuts.size == all.size, every at, job in all { cuts[at].job == job }
  claim jobs_left(cuts) == all
}

// A whole batch can always go.
proof fn deepest_cut_leaves_unpicked<T: Owned>(
  worker: Worker<T>,
  cuts: [Cut],
  at: Int,
  picked: [Bool],
  now: MonotonicTime,
  times: TimeTable,
  max_padding: Percent,
) {
  require worker.allows(cuts, now, times, max_padding), 0 <= at < cuts.size
  require is_within(cuts[at].leaving, picked)
  require worker.is_deepest(cuts, at, picked, now, times, max_padding)
  claim cuts[at].job is none or picked.has(false)

  if not picked.has(false) {
    (batch, whole) = (worker.plan[at].batch, Cut { leaving: picked, job: none })
    easier_job_fits(cuts, at, whole, worker.start_kept(now), worker.margin)
    prove marked(batch.items, picked, false).is_empty()
  }
}

// Says whether only picked items leave, and the rest, if there are any, aren't all picked.
spec fn follows_picks<T: Owned>(items: [Item<T>], cut: Cut, picks: pure fn(T) -> Bool) -> Bool {
  (every item in marked(items, cut.leaving, true) { picks(item.value) })
    and (cut.job is none or any item in marked(items, cut.leaving, false) { not picks(item.value) })
}

proof fn marks_follow_picks<T: Owned>(
  items: [Item<T>],
  cut: Cut,
  picked: [Bool],
  picks: pure fn(T) -> Bool,
) {
  require picked == items.map(item => picks(item.value)), is_within(cut.leaving, picked)
  require cut.job is none or picked.has(false)
  claim follows_picks(items, cut, picks)
}

proof fn deeper_cut_is_due_no_sooner<T: Owned>(
  batch: Batch<T>,
  before: Cut,
  after: Cut,
  times: TimeTable,
  max_padding: Percent,
) {
  require batch.is_cut(before, times, max_padding), batch.is_cut(after, times, max_padding)
  require is_within(before.leaving, after.leaving)
  claim if after.job is some(job) {
    job.duration > 0s and before.job is some(earlier) and job.deadline >= earlier.deadline
  }

  if after.job is some(job) {
    prove every at, item in batch.items {
      after.leaving[at] or (before.job is some(earlier) and earlier.deadline <= item.deadline)
    }
  }
}

proof fn reordering_keeps_batches<T: Owned>(plan: [Entry<T>], rests: [Batch<T>]) {
  require is_permutation(batches(plan), rests)
  claim is_permutation(jobs(plan), rests.map(each => each.job))
  claim every items: List<Item<T>> {
    batches(plan).count(each => identical(each.items, items))
      == rests.count(each => identical(each.items, items))
  }

  claim every entry in plan {
    any each in rests { identical(each, entry.batch) }
  }

  claim every item: Item<T> {
    batches(plan).sum(each => copies(each.items, item))
      == rests.sum(each => copies(each.items, item))
  }

  prove jobs(plan) == batches(plan).map(each => each.job)
}
