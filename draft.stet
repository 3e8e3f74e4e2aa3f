// A worker's plan as it would be after some cuts. Trying another cut takes time in proportion to
// the logarithm of the plan's size, since every place that a batch might move to is set aside at
// first.

import ./batch { Cut, Job }
import ./last_moment { all_take_time, last_moment, ticks }
import ./span_tree { Span, SpanTree, all_joined, horizon, no_jobs }
import ./worker { Margin }

// Batches run in this order. The position is the one that the batch had before the cuts.
pub data Place { deadline: MonotonicTime, has_shrunk: Bool, position: Size }

Place is Ordered

// What's left of a batch. Its last moment mustn't come before `earliest`.
pub data Booking { place: Place, duration: Duration, earliest: MonotonicTime }

pub type Draft {
  // These two have an entry for each batch, by its position.
  pub readonly cuts: List<Cut>,
  pub readonly earliest: List<MonotonicTime>,
  pub readonly margin: Margin,
  pub readonly places: List<Place>,
  tree: SpanTree,
}
  claim @earliest.size == @cuts.size and @places.strictly_sorted((a, b) => a < b)
  claim every at, cut in @cuts { has_place(cut, at, @places) }
  claim every place in @places { place.position < @cuts.size }
  claim @tree.queue().size == @places.size and every index, place in @places {
    @tree.queue()[index]
      == span_of(booking_at(place, @cuts[place.position], @earliest[place.position]), @margin)
  }

pub fn place_of(cut: Cut, position: Size) -> Place? {
  Place { deadline: (try cut.job).deadline, has_shrunk: cut.leaving.has(true), position }
}

// Returns none unless this is where the cut puts its batch.
fn booking_at(place: Place, cut: Cut, earliest: MonotonicTime) -> Booking? {
  job = try cut.job
  if job.deadline != place.deadline or cut.leaving.has(true) != place.has_shrunk { return none }
  Booking { place, duration: job.duration, earliest }
}

fn span_of(booked: Booking?, margin: Margin) -> Span? {
  Booking { place, duration, earliest } = booked else return no_jobs()
  if not (0s < duration <= place.deadline - earliest) { return none }

  work = duration.micros() + margin.micros()
  Span {
    work,
    start_by: (place.deadline - MonotonicTime.distant_past() - duration).micros(),
    free_from: (earliest - MonotonicTime.distant_past()).micros() + work,
  }
}

// Later cuts may only move batches to the spare places.
pub fn Draft.new(
  take cuts: List<Cut>,
  take earliest: List<MonotonicTime>,
  margin: Margin,
  take spare: List<Place>,
) -> Draft {
  proved require earliest.size == cuts.size, every place in spare { place.position < cuts.size }
  proved require every cut in cuts { takes_time(cut) }
  claim result.cuts == old cuts and result.earliest == old earliest and result.margin == margin
  claim every place in old spare { result.places.has(place) }

  var places = spare
  for at, cut in cuts {
    invariant every place in places { place.position < cuts.size }
    invariant every place in old spare { places.has(place) }
    invariant every i in 0..at { has_place(cuts[i], i, places) }

    if place_of(cut, at) is some(place) { places.push(place) }
  }

  places.sort()
  places.dedup()
  tree = SpanTree.new(places.map(place => {
    span_of(booking_at(place, cuts[place.position], earliest[place.position]), margin)
  }))

  Draft { cuts, earliest, margin, places, tree }
}

pub fn Draft.is_in_time(self) -> Bool {
  claim result == leaves_time(@cuts, @earliest, @margin)

  spec order = booked_in(@places, @cuts, @earliest)
  proof places_give_order(@places, @cuts, @earliest)
  proof empty_places_change_nothing(@places, @tree.queue(), @cuts, @earliest, @margin)
  proof spans_tell_safety(order, @margin)
  proof order_decides(order, @cuts, @earliest, @margin)
  @tree.is_in_time()
}

// Makes this the cut of the batch at `at`, unless that would leave too little time.
pub fn Draft.try_cut(edit self, at: Size, take cut: Cut) -> Bool {
  proved require at < @cuts.size, has_place(cut, at, @places)
  claim result == leaves_time((old @cuts).with_item_at(at, old cut), @earliest, @margin)
  claim @cuts == if result { (old @cuts).with_item_at(at, old cut) } else { old @cuts }
  claim @earliest == old @earliest and @margin == old @margin and @places == old @places

  before = @swap(at, cut)
  if @is_in_time() { return true }
  _ = @swap(at, before)
  false
}

fn Draft.swap(edit self, at: Size, take cut: Cut) -> Cut {
  proved require at < @cuts.size, has_place(cut, at, @places)
  claim result == (old @cuts)[at] and @cuts == (old @cuts).with_item_at(at, old cut)
  claim @earliest == old @earliest and @margin == old @margin and @places == old @places

  if place_of(@cuts[at], at) is some(place) { @tree.set(index_of(place, @places), no_jobs()) }
  if place_of(cut, at) is some(place) {
    @tree.set(index_of(place, @places), span_of(booking_at(place, cut, @earliest[at]), @margin))
  }

  replace(edit @cuts[at], cut)
}

fn index_of(place: Place, places: [Place]) -> Size {
  proved require places.strictly_sorted((a, b) => a < b), places.has(place)
  claim result < places.size and every at, other in places { (other == place) == (at == result) }

  places.partition_point(other => other < place)
}

// The rest is what the claims are written in, and isn't compiled.

pub spec fn takes_time(cut: Cut) -> Bool { not (cut.job is some(job) and job.duration <= 0s) }

pub spec fn has_place(cut: Cut, position: Int, places: [Place]) -> Bool {
  job = cut.job else return true
  job.duration > 0s and any place in places {
    place.deadline == job.deadline
      and place.has_shrunk == cut.leaving.has(true)
      and place.position == position
  }
}

// Says whether the batches that are left, in their new order, all have late enough last moments.
pub spec fn leaves_time(cuts: [Cut], earliest: [MonotonicTime], margin: Duration) -> Bool {
  opaque
  any order: Order {
    is_order_of(order.bookings, cuts, earliest) and is_safe(order.bookings, margin)
  }
}

pub spec data Order { bookings: List<Booking> }

// Says whether there's a booking for just each batch that's left, and they're in order of place.
pub spec fn is_order_of(order: [Booking], cuts: [Cut], earliest: [MonotonicTime]) -> Bool {
  order.strictly_sorted((a, b) => a.place < b.place)
    and (every booking in order { is_booked(booking, cuts, earliest) })
    and every at, cut in cuts {
      cut.job is none or any booking in order { booking.place.position == at }
    }
}

pub spec fn is_booked(booking: Booking, cuts: [Cut], earliest: [MonotonicTime]) -> Bool {
  cuts.get(booking.place.position) is some(cut)
    and cut.job == booking.job()
    and booking.duration > 0s
    and booking.place.has_shrunk == cut.leaving.has(true)
    and earliest.get(booking.place.position) == booking.earliest
}

pub spec fn Booking.job(self) -> Job { Job { duration: @duration, deadline: @place.deadline } }

pub spec fn jobs_of(order: [Booking]) -> [Job] { order.map(booking => booking.job()) }

pub spec fn is_safe(order: [Booking], margin: Duration) -> Bool {
  every at, booking in order {
    last_moment(jobs_of(order)[at..], margin) >= ticks(booking.earliest)
  }
}

spec fn booked_in(places: [Place], cuts: [Cut], earliest: [MonotonicTime]) -> [Booking] {
  place = places.first() else return []
  later = booked_in(places[1..], cuts, earliest)
  if booking_in(place, cuts, earliest) is some(booking) { [booking] + later } else { later }
}

spec fn booking_in(place: Place, cuts: [Cut], earliest: [MonotonicTime]) -> Booking? {
  booking_at(place, try cuts.get(place.position), try earliest.get(place.position))
}

// There's only one order, so any that's found says whether there's time.
pub proof fn order_decides(
  order: [Booking],
  cuts: [Cut],
  earliest: [MonotonicTime],
  margin: Duration,
) {
  require is_order_of(order, cuts, earliest)
  claim leaves_time(cuts, earliest, margin) == is_safe(order, margin)

  prove every other: Order {
    if is_order_of(other.bookings, cuts, earliest) { other.bookings == order }
  } by {
    same_members_sorted(order, other.bookings, (a, b) => a.place < b.place)
  }
}

pub proof fn whole_batch_can_go(
  cuts: [Cut],
  at: Int,
  cut: Cut,
  earliest: [MonotonicTime],
  margin: Duration,
) {
  require margin >= 0s, leaves_time(cuts, earliest, margin), 0 <= at < cuts.size, cut.job is none
  claim leaves_time(cuts.with_item_at(at, cut), earliest, margin)

  after = cuts.with_item_at(at, cut)
  prove every order: Order {
    if is_order_of(order.bookings, cuts, earliest) and is_safe(order.bookings, margin) {
      leaves_time(after, earliest, margin)
    }
  } by {
    if order.bookings.find_where(booking => booking.place.position == at) is some(index) {
      fewer_are_safe(order.bookings, index, margin)
      order_decides(order.bookings.without(index), after, earliest, margin)
    }
  }
}

proof fn fewer_are_safe(order: [Booking], index: Int, margin: Duration) {
  require margin >= 0s,
    all_take_time(jobs_of(order)),
    is_safe(order, margin),
    0 <= index < order.size
  claim is_safe(order.without(index), margin)

  (all, fewer) = (jobs_of(order), order.without(index))
  prove every at, booking in fewer {
    last_moment(jobs_of(fewer)[at..], margin) >= ticks(booking.earliest)
  }
}

proof fn places_give_order(places: [Place], cuts: [Cut], earliest: [MonotonicTime]) {
  require places.strictly_sorted((a, b) => a < b), earliest.size == cuts.size
  require every at, cut in cuts { has_place(cut, at, places) }
  claim is_order_of(booked_in(places, cuts, earliest), cuts, earliest)

  bookings_follow_places(places, cuts, earliest)
}

proof fn bookings_follow_places(places: [Place], cuts: [Cut], earliest: [MonotonicTime]) {
  require places.strictly_sorted((a, b) => a < b)

  order = booked_in(places, cuts, earliest)
  claim order.strictly_sorted((a, b) => a.place < b.place)
  claim every booking in order {
    places.has(booking.place) and booking_in(booking.place, cuts, earliest) == booking
  }

  claim every place in places {
    if booking_in(place, cuts, earliest) is some(booking) { order.has(booking) }
  }

  if places.size > 0 { bookings_follow_places(places[1..], cuts, earliest) }
}

proof fn empty_places_change_nothing(
  places: [Place],
  spans: [Span?],
  cuts: [Cut],
  earliest: [MonotonicTime],
  margin: Margin,
) {
  require spans.size == places.size
  require every at, place in places {
    spans[at] == span_of(booking_in(place, cuts, earliest), margin)
  }

  claim all_joined(spans) == all_joined(spans_of(booked_in(places, cuts, earliest), margin))

  if places.size > 0 {
    empty_places_change_nothing(places[1..], spans[1..], cuts, earliest, margin)
  }
}

spec fn spans_of(order: [Booking], margin: Margin) -> [Span?] {
  order.map(booking => span_of(booking, margin))
}

proof fn spans_tell_safety(order: [Booking], margin: Margin) {
  require every booking in order { booking.duration > 0s }
  claim (all_joined(spans_of(order, margin)) is not none) == is_safe(order, margin)
  claim if all_joined(spans_of(order, margin)) is some(span) {
    span.start_by == if order.is_empty() { horizon } else { last_moment(jobs_of(order), margin) }
  }

  if order.size > 0 {
    spans_tell_safety(order[1..], margin)
    prove spans_of(order, margin)[1..] == spans_of(order[1..], margin)
    prove every at in 1..=order.size { jobs_of(order)[at..] == jobs_of(order[1..])[at - 1..] }
  }
}
