// A worker's plan as it would be after some cuts. Trying another cut takes time in proportion to
// the logarithm of the plan's size, since every rank that a batch might move to is set aside at
// first.

import ../batch { Cut, Job, Margin }
import ../last_moment { all_take_time, last_moment, ticks }
import ./span_tree { Span, SpanTree, all_joined, horizon, no_jobs }

// The key that sorts batches into the order that they'll run in after the cuts. The position is the
// one that the batch had before them.
pub data Rank { deadline: MonotonicTime, has_shrunk: Bool, position: Size }

Rank is Ordered

// What's left of a batch. Its last moment mustn't come before its floor.
pub data Booking { rank: Rank, duration: Duration, floor: MonotonicTime }

pub type Draft {
  // These two have an entry for each batch, by its position.
  pub readonly cuts: List<Cut>,
  pub readonly floors: List<MonotonicTime>,
  pub readonly margin: Margin,
  pub readonly ranks: List<Rank>,
  tree: SpanTree,
}
  claim @floors.size == @cuts.size and @ranks.strictly_sorted((a, b) => a < b)
  claim every at, cut in @cuts { has_rank(cut, at, @ranks) }
  claim every rank in @ranks { rank.position < @cuts.size }
  claim @tree.queue().size == @ranks.size and every index, rank in @ranks {
    @tree.queue()[index]
      == span_of(booking_at(rank, @cuts[rank.position], @floors[rank.position]), @margin)
  }

pub fn rank_of(cut: Cut, position: Size) -> Rank? {
  Rank { deadline: (try cut.job).deadline, has_shrunk: cut.leaving.has(true), position }
}

// Returns none unless this is where the cut puts its batch.
fn booking_at(rank: Rank, cut: Cut, floor: MonotonicTime) -> Booking? {
  job = try cut.job
  if job.deadline != rank.deadline or cut.leaving.has(true) != rank.has_shrunk { return none }
  Booking { rank, duration: job.duration, floor }
}

fn span_of(booked: Booking?, margin: Margin) -> Span? {
  Booking { rank, duration, floor } = booked else return no_jobs()
  if not (0s < duration <= rank.deadline - floor) { return none }

  work = duration.micros() + margin.micros()
  Span {
    work,
    start_by: (rank.deadline - MonotonicTime.distant_past() - duration).micros(),
    free_from: (floor - MonotonicTime.distant_past()).micros() + work,
  }
}

// Later cuts may only move batches to the spare ranks.
pub fn Draft.new(
  take cuts: List<Cut>,
  take floors: List<MonotonicTime>,
  margin: Margin,
  take spare: List<Rank>,
) -> Draft {
  proved require floors.size == cuts.size, every rank in spare { rank.position < cuts.size }
  proved require every cut in cuts { takes_time(cut) }
  claim result.cuts == old cuts and result.floors == old floors and result.margin == margin
  claim every rank in old spare { result.ranks.has(rank) }

  var ranks = spare
  for at, cut in cuts {
    invariant every rank in ranks { rank.position < cuts.size }
    invariant every rank in old spare { ranks.has(rank) }
    invariant every i in 0..at { has_rank(cuts[i], i, ranks) }

    if rank_of(cut, at) is some(rank) { ranks.push(rank) }
  }

  ranks.sort()
  ranks.dedup()
  tree = SpanTree.new(ranks.map(rank => {
    span_of(booking_at(rank, cuts[rank.position], floors[rank.position]), margin)
  }))

  Draft { cuts, floors, margin, ranks, tree }
}

pub fn Draft.is_in_time(self) -> Bool {
  claim result == leaves_time(@cuts, @floors, @margin)

  spec order = booked_in(@ranks, @cuts, @floors)
  proof ranks_give_order(@ranks, @cuts, @floors)
  proof empty_ranks_change_nothing(@ranks, @tree.queue(), @cuts, @floors, @margin)
  proof spans_tell_safety(order, @margin)
  proof order_decides(order, @cuts, @floors, @margin)
  @tree.is_in_time()
}

// Makes this the cut of the batch at `at`, unless that would leave too little time.
pub fn Draft.try_cut(edit self, at: Size, take cut: Cut) -> Bool {
  proved require at < @cuts.size, has_rank(cut, at, @ranks)
  claim result == leaves_time((old @cuts).with_item_at(at, old cut), @floors, @margin)
  claim @cuts == if result { (old @cuts).with_item_at(at, old cut) } else { old @cuts }
  claim @floors == old @floors and @margin == old @margin and @ranks == old @ranks

  before = @swap(at, cut)
  if @is_in_time() { return true }
  _ = @swap(at, before)
  false
}

fn Draft.swap(edit self, at: Size, take cut: Cut) -> Cut {
  proved require at < @cuts.size, has_rank(cut, at, @ranks)
  claim result == (old @cuts)[at] and @cuts == (old @cuts).with_item_at(at, old cut)
  claim @floors == old @floors and @margin == old @margin and @ranks == old @ranks

  if rank_of(@cuts[at], at) is some(rank) { @tree.set(index_of(rank, @ranks), no_jobs()) }
  if rank_of(cut, at) is some(rank) {
    @tree.set(index_of(rank, @ranks), span_of(booking_at(rank, cut, @floors[at]), @margin))
  }

  replace(edit @cuts[at], cut)
}

fn index_of(rank: Rank, ranks: [Rank]) -> Size {
  proved require ranks.strictly_sorted((a, b) => a < b), ranks.has(rank)
  claim result < ranks.size and every at, other in ranks { (other == rank) == (at == result) }

  ranks.partition_point(other => other < rank)
}

// The rest is what the claims are written in, and isn't compiled.

pub spec fn takes_time(cut: Cut) -> Bool { not (cut.job is some(job) and job.duration <= 0s) }

pub spec fn has_rank(cut: Cut, position: Int, ranks: [Rank]) -> Bool {
  job = cut.job else return true
  job.duration > 0s and any rank in ranks {
    rank.deadline == job.deadline
      and rank.has_shrunk == cut.leaving.has(true)
      and rank.position == position
  }
}

// Says whether the batches that are left, in their new order, all have late enough last moments.
pub spec fn leaves_time(cuts: [Cut], floors: [MonotonicTime], margin: Duration) -> Bool {
  opaque
  any order: Order {
    is_order_of(order.bookings, cuts, floors) and is_safe(order.bookings, margin)
  }
}

pub spec data Order { bookings: List<Booking> }

// Says whether there's a booking for just each batch that's left, and they're in order of rank.
pub spec fn is_order_of(order: [Booking], cuts: [Cut], floors: [MonotonicTime]) -> Bool {
  order.strictly_sorted((a, b) => a.rank < b.rank)
    and (every booking in order { is_booked(booking, cuts, floors) })
    and every at, cut in cuts {
      cut.job is none or any booking in order { booking.rank.position == at }
    }
}

pub spec fn is_booked(booking: Booking, cuts: [Cut], floors: [MonotonicTime]) -> Bool {
  cuts.get(booking.rank.position) is some(cut)
    and cut.job == booking.job()
    and booking.duration > 0s
    and booking.rank.has_shrunk == cut.leaving.has(true)
    and floors.get(booking.rank.position) == booking.floor
}

pub spec fn Booking.job(self) -> Job { Job { duration: @duration, deadline: @rank.deadline } }

pub spec fn jobs_of(order: [Booking]) -> [Job] { order.map(booking => booking.job()) }

pub spec fn is_safe(order: [Booking], margin: Duration) -> Bool {
  every at, booking in order {
    last_moment(jobs_of(order)[at..], margin) >= ticks(booking.floor)
  }
}

spec fn booked_in(ranks: [Rank], cuts: [Cut], floors: [MonotonicTime]) -> [Booking] {
  rank = ranks.first() else return []
  later = booked_in(ranks[1..], cuts, floors)
  if booking_in(rank, cuts, floors) is some(booking) { [booking] + later } else { later }
}

spec fn booking_in(rank: Rank, cuts: [Cut], floors: [MonotonicTime]) -> Booking? {
  booking_at(rank, try cuts.get(rank.position), try floors.get(rank.position))
}

// There's only one order, so any that's found says whether there's time.
pub proof fn order_decides(
  order: [Booking],
  cuts: [Cut],
  floors: [MonotonicTime],
  margin: Duration,
) {
  require is_order_of(order, cuts, floors)
  claim leaves_time(cuts, floors, margin) == is_safe(order, margin)

  prove every other: Order {
    if is_order_of(other.bookings, cuts, floors) { other.bookings == order }
  } by {
    same_members_sorted(order, other.bookings, (a, b) => a.rank < b.rank)
  }
}

pub proof fn whole_batch_can_go(
  cuts: [Cut],
  at: Int,
  cut: Cut,
  floors: [MonotonicTime],
  margin: Duration,
) {
  require margin >= 0s, leaves_time(cuts, floors, margin), 0 <= at < cuts.size, cut.job is none
  claim leaves_time(cuts.with_item_at(at, cut), floors, margin)

  after = cuts.with_item_at(at, cut)
  prove every order: Order {
    if is_order_of(order.bookings, cuts, floors) and is_safe(order.bookings, margin) {
      leaves_time(after, floors, margin)
    }
  } by {
    if order.bookings.find_where(booking => booking.rank.position == at) is some(index) {
      fewer_are_safe(order.bookings, index, margin)
      order_decides(order.bookings.without(index), after, floors, margin)
    }
  }
}

proof fn fewer_are_safe(order: [Booking], index: Int, margin: Duration) {
  require margin >= 0s,
    all_take_time(jobs_of(order)),
    is_safe(order, margin),
    0 <= index < order.size
  claim is_safe(order.without(index), margin)

  (all, fewer) = (jobs_of(order), order.without(index))
  prove every at, booking in fewer {
    last_moment(jobs_of(fewer)[at..], margin) >= ticks(booking.floor)
  }
}

proof fn ranks_give_order(ranks: [Rank], cuts: [Cut], floors: [MonotonicTime]) {
  require ranks.strictly_sorted((a, b) => a < b), floors.size == cuts.size
  require every at, cut in cuts { has_rank(cut, at, ranks) }
  claim is_order_of(booked_in(ranks, cuts, floors), cuts, floors)

  bookings_follow_ranks(ranks, cuts, floors)
}

proof fn bookings_follow_ranks(ranks: [Rank], cuts: [Cut], floors: [MonotonicTime]) {
  require ranks.strictly_sorted((a, b) => a < b)

  order = booked_in(ranks, cuts, floors)
  claim order.strictly_sorted((a, b) => a.rank < b.rank)
  claim every booking in order {
    ranks.has(booking.rank) and booking_in(booking.rank, cuts, floors) == booking
  }

  claim every rank in ranks {
    if booking_in(rank, cuts, floors) is some(booking) { order.has(booking) }
  }

  if ranks.size > 0 { bookings_follow_ranks(ranks[1..], cuts, floors) }
}

proof fn empty_ranks_change_nothing(
  ranks: [Rank],
  spans: [Span?],
  cuts: [Cut],
  floors: [MonotonicTime],
  margin: Margin,
) {
  require spans.size == ranks.size
  require every at, rank in ranks { spans[at] == span_of(booking_in(rank, cuts, floors), margin) }

  claim all_joined(spans) == all_joined(spans_of(booked_in(ranks, cuts, floors), margin))

  if ranks.size > 0 {
    empty_ranks_change_nothing(ranks[1..], spans[1..], cuts, floors, margin)
  }
}

spec fn spans_of(order: [Booking], margin: Margin) -> [Span?] {
  order.map(booking => span_of(booking, margin))
}

proof fn spans_tell_safety(order: [Booking], margin: Margin) {
  require every booking in order { booking.duration > 0s }
  claim (all_joined(spans_of(order, margin)) is not none) == is_safe(order, margin)
  claim if all_joined(spans_of(order, margin)) is some(span) {
    span.start_by == if order.is_empty() { horizon } else { last_moment(jobs_of(order), margin) }
  }

  if order.size > 0 {
    spans_tell_safety(order[1..], margin)
    prove spans_of(order, margin)[1..] == spans_of(order[1..], margin)
    prove every at in 1..=order.size { jobs_of(order)[at..] == jobs_of(order[1..])[at - 1..] }
  }
}
