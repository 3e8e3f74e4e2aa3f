// Forms batches as late as is safe, from a table of processing times and each item's own deadline.
//
// A Batcher reads no clock and runs nothing. Call `decide` whenever items arrive, and at the time
// that it last asked for. To tell it what the workers really do, call `decide_with_reports`
// instead. To take out items that are no longer wanted, call `cancel`.

pub module

part claim_terms, reports, room, turns

import ./batch { Batch, Job, copies, is_padded_to, job_alone, pads_within }
import ./last_moment { ticks }
import ./status { Status }
import ./time_table
import ./worker {
  Overdue, Slot, Worker, idle_worker_has_time, latest_starts_are_last, taking_allows_swapping,
}

pub type TimeTable = time_table.TimeTable
pub type Row = time_table.Row
pub type TableError = time_table.TableError
pub type Item<T: Owned> = batch.Item<T>
pub type Percent = batch.Percent
pub type WorkerCount = Int where it >= 1
pub type Margin = worker.Margin
pub type Allowance = status.Allowance
pub type Report = status.Report

pub data Settings {
  times: TimeTable,
  workers: WorkerCount,
  // The most of a batch, measured as its size times its padded length, that may be padding.
  max_padding_percent: Percent,
  // How late your calls of `decide` may be. It has no default, since 0s only suits a simulated
  // clock. On a real one, every timer would fire just after its batch's last moment.
  margin: Margin,
  // By setting this, you promise to report every batch's end. A call that finds a worker's time up,
  // and its end not reported, then counts it as busy for this much longer.
  overrun_allowance: Allowance? = none,
}

// A batch to start now. Workers are numbered from 0.
pub data Dispatch<T: Owned> {
  worker: Size,
  items: List<Item<T>>,
  padded_length: Size,
  finishes_at: MonotonicTime,
}

pub type Reason =
  | too_long  // The table has no time for an item of this length.
  | too_late  // It would miss its deadline even if it started now, alone.
  | no_room   // The workers are down, busy, or taken by items that were accepted before it.
  | crowded   // It would fit alone, but room is short, and its batch would have no time to fill.

pub data Rejection<T: Owned> { item: Item<T>, reason: Reason }

pub data Decision<T: Owned> {
  dispatches: List<Dispatch<T>>,
  rejections: List<Rejection<T>>,
  // When to call again if nothing arrives first. It's none if no item is waiting.
  next_decision: MonotonicTime?,
}

// A Decision for a caller that reports. It's a type of its own because other callers compare a
// Decision or a Dispatch and take it apart, so a new field in either would break them.
pub data NumberedDecision<T: Owned> {
  // Each comes after its number, which counts from 1 across all workers and all calls.
  dispatches: List<(Int, Dispatch<T>)>,
  rejections: List<Rejection<T>>,
  next_decision: MonotonicTime?,
  // The ends that didn't count, and the reports on workers that don't exist, in the order given.
  ignored: List<Report>,
}

pub data Cancellation<T: Owned> {
  // These are in the order that they had in the plan. Any other waiting item is still on its way.
  cancelled: List<Item<T>>,
  // This replaces the time that you had. If it has already come, ask for a decision at once.
  next_decision: MonotonicTime?,
}

// A batch that's waiting. Later arrivals may change any of this.
pub data Planned<T: Owned> { worker: Size, items: List<Item<T>>, latest_start: MonotonicTime }

pub type Batcher<T: Owned> {
  times: TimeTable,
  max_padding: Percent,
  overrun_allowance: Allowance?,
  workers: List<Worker<T>>,
  // The latest deadline of all the items that have had :no_room while some worker was up.
  crowded_until: MonotonicTime = MonotonicTime.distant_past(),
  last_dispatch: Int = 0,
}
  claim @workers.size >= 1
  claim every each in @workers { each.obeys(@times, @max_padding) }

// Why an item is taking a turn. An overdue one was accepted, but its batch can't start in time.
type Origin = arrival | overdue

// A place in the plan of one of the workers.
data Placement { worker: Size, slot: Slot }

// A planned batch that can take one more item, and the job that it would become.
data Opening { worker: Size, position: Size, job: Job }

// A worker whose first batch is due, and a place on another where that batch could go on waiting.
data Handover { from: Size, to: Placement }

// Which workers are still to be asked whether they could keep each due batch waiting. One that has
// refused only gains room by handing over a batch of its own, and is then listed again.
data Search {
  takers: List<Size>,
  // For each worker, how many from the start of that list have refused its first batch.
  refusals: List<Size>,
}

pub fn Batcher.new(take settings: Settings) -> Batcher<T> {
  claim never panics
  claim every item: Item<T> { result.waiting_copies(item) == 0 }
  claim identical(result.times, old settings.times)
    and result.max_padding == old settings.max_padding_percent
  claim result.overrun_allowance == old settings.overrun_allowance and result.last_dispatch == 0
  claim result.workers.size == old settings.workers
  claim every each in result.workers {
    each.margin == old settings.margin
      and each.status.free_at == MonotonicTime.distant_past()
      and each.status.unended is none
      and not each.status.is_down
  }

  claim every now: MonotonicTime { result.is_on_time(now) and not result.is_crowded(now) }

  Batcher {
    workers: List.filled_by(settings.workers, _ => Worker<T>.new(settings.margin)),
    max_padding: settings.max_padding_percent,
    overrun_allowance: settings.overrun_allowance,
    times: settings.times,
  }
}

// Accepts or rejects each arrival, and returns the batches that can't wait any longer.
//
// If a worker is down or busy for longer than planned, its batches that can't start in time move
// whole where there's room. Those that can't, and those that the call is too late for, are formed
// again, and any of their items that no longer fit are rejected.
pub fn Batcher.decide(
  edit self,
  now: MonotonicTime,
  take arrivals: List<Item<T>> = [],
) -> Decision<T> {
  claim never panics
  claim terminates
  claim @has_settings_of(old self)

  // Overruns are allowed for first. That changes nothing unless the allowance is set.
  spec start = (old self).with_overruns(now)
  claim @overrun_allowance is not none or identical(start, old self)

  // Each batch is in time, within the padding limit, and on a worker that's up and free.
  claim every dispatch in result.dispatches { is_sound(dispatch, now, @times, @max_padding) }
  claim keeps_workers_apart(result.dispatches, now, start.workers, @workers)
  claim @has_numbered(result.dispatches, old @last_dispatch)

  // Whatever counts as busy, with the allowance set a worker's last batch was reported ended.
  claim every dispatch in result.dispatches {
    @overrun_allowance is none or (old @workers)[dispatch.worker].status.unended is none
  }

  // It couldn't have waited on its own worker, or on one that starts nothing in this call.
  claim every dispatch in result.dispatches { could_not_wait(dispatch, @workers[dispatch.worker]) }
  claim could_not_move(result.dispatches, now, @workers)

  // Whatever counts as waiting, while a worker is idle only a batch's own deadline can start it.
  claim every dispatch in result.dispatches {
    every each in @workers { not each.is_idle(now) or is_pressing(dispatch, each.margin) }
  }

  // An item that can't finish even alone comes straight back.
  claim rejects_hopeless(result.rejections, old arrivals, now, @times)
  claim every rejection in result.rejections { rejection.has_true_reason(now, @times) }

  // A stranded batch moves whole exactly if there's room for it at its turn. Then items take turns,
  // and each is accepted exactly if there's room for it, unless it's an arrival that's crowded out.
  claim any stages: Stages<T> { stages.describe(start, now, old arrivals, result, self) }

  // Only :no_room while some worker is up makes the batcher crowded, until that item's deadline.
  claim @is_crowded_by(result.rejections, old self)

  // Whatever is turned away, a call that finds every worker down leaves the crowding as it was.
  claim if @workers.all(each => each.status.is_down) { @crowded_until == old @crowded_until }

  // Whatever the turns do, :crowded is only given to arrivals, and only while it's crowded.
  claim every rejection in result.rejections {
    rejection.reason != :crowded or (@is_crowded(now) and copies(old arrivals, rejection.item) > 0)
  }

  // Whatever counts as room, a call that's on time only gives :no_room or :crowded if it accepts at
  // least as many arrivals as there were idle workers.
  claim if start.is_on_time(now) and lacked_room(result.rejections) {
    (old arrivals).size - result.rejections.size >= start.idle_workers(now)
  }

  // A caller that comes back when it's asked to is on time, and then only arrivals are rejected,
  // unless an item's own worker is held up.
  claim @is_safe_until(result.next_decision)
  claim if start.is_on_time(now) { are_among(result.rejections, old arrivals) }
  claim every rejection in result.rejections {
    copies(old arrivals, rejection.item) > 0 or start.is_held_up(rejection.item, now)
  }

  claim if result.next_decision is some(next) { next > now }
  claim (result.next_decision is none) == every each in @workers { each.plan.is_empty() }

  // It doesn't ask to be called any sooner than a margin before some batch's last moment.
  claim if result.next_decision is some(next) {
    any each in @workers { each.must_start_by(0, ticks(next) + each.margin.micros()) }
  }

  // No item is lost, repeated or made up.
  claim every item: Item<T> {
    (old self).waiting_copies(item) + copies(old arrivals, item)
      == @waiting_copies(item)
        + dispatched_copies(result.dispatches, item)
        + rejected_copies(result.rejections, item)
  }

  @allow_for_overruns(now)
  overdue = @take_overdue(now)
  spec caught_up = self
  unmoved = @move_whole(overdue, now)
  spec moved = self
  spec broken_up = unmoved
  var rejections = @admit_all(unmoved, :overdue, now)
  spec overdue_admitted = self
  spec dropped = rejections.size
  rejections.append(@admit_all(arrivals, :arrival, now))
  spec arrivals_admitted = self
  prove moved.has_worker_up() == (old self).has_worker_up()
  prove overdue_admitted.has_worker_up() == (old self).has_worker_up()
  prove @is_crowded_by(rejections, old self)
  prove every item in broken_up { start.is_held_up(item, now) } by {
    prove copies(broken_up, item) > 0
  }

  @postpone(now)
  spec stages = Stages {
    caught_up,
    moved,
    overdue_admitted,
    arrivals_admitted,
    postponed: self,
    broken_up,
    dropped,
  }

  dispatches = @start_due(now)
  prove every each in @workers {
    each.plan.is_empty() or each.must_start_by(0, each.start_by())
  } by {
    latest_starts_are_last(each)
  }

  prove could_not_move(dispatches, now, @workers)
  proof idle_worker_leaves_only_pressing(dispatches, now, @workers)

  decision = Decision { dispatches, rejections, next_decision: @next_decision() }
  prove stages.describe(start, now, old arrivals, decision, self)
  decision
}

// Applies the reports in the order given, and then decides as `decide` does.
pub fn Batcher.decide_with_reports(
  edit self,
  now: MonotonicTime,
  reports: [Report],
  take arrivals: List<Item<T>> = [],
) -> NumberedDecision<T> {
  claim never panics
  claim terminates

  // The reports take effect first. Then the answer is that of one call of `decide`.
  spec heard = (old self).with_reports(reports)
  spec answer = result.without_numbers()
  claim result.ignored == (old self).ignored_among(reports)
  claim before Batcher<T>.decide(batcher, time, items) {
    identical(batcher, heard) and time == now and identical(items, old arrivals)
  }

  claim Batcher.decide.calls.size == 1
  claim any Batcher<T>.decide() returned decision { identical(decision, answer) }

  // What `decide` claims of the batcher afterward still holds.
  spec start = heard.with_overruns(now)
  claim @has_settings_of(old self) and @is_crowded_by(answer.rejections, heard)
  claim if @workers.all(each => each.status.is_down) { @crowded_until == old @crowded_until }
  claim keeps_workers_apart(answer.dispatches, now, start.workers, @workers)
  claim @has_numbered(answer.dispatches, old @last_dispatch)
  claim @is_safe_until(answer.next_decision)
  claim any stages: Stages<T> { stages.describe(start, now, old arrivals, answer, self) }

  // The numbers count on from the last, and each is the one that will free its worker.
  claim every at, numbered in result.dispatches {
    @workers[numbered.1.worker].status.unended == numbered.0
      and (numbered.0 == old @last_dispatch + at + 1
        or old @last_dispatch + result.dispatches.size > Int.max_value())
  }

  // A worker that's down gets no batch.
  claim every (_, dispatch) in result.dispatches {
    not (old @workers)[dispatch.worker].status.ends_up_down(dispatch.worker, reports)
  }

  // Nor does one that was busy or, with the allowance set, one whose last batch hadn't been
  // reported ended, unless this call reports the end of that very batch.
  claim every (_, dispatch) in result.dispatches {
    before = (old @workers)[dispatch.worker].status
    (before.free_at <= now and (@overrun_allowance is none or before.unended is none))
      or (before.unended is some(latest) and reports.has(:ended(latest)))
  }

  // If the call is on time, an accepted item is only turned away if its own worker is down, or is
  // busy for longer than it was going to be.
  claim if (old self).is_on_time(now) {
    every rejection in result.rejections {
      copies(old arrivals, rejection.item) > 0 or any number, each in old @workers {
        status = start.workers[number].status
        each.waiting_copies(rejection.item) > 0
          and (status.is_down or status.free_at > max(each.status.free_at, now))
      }
    }
  }

  ignored = @hear_all(reports)
  Decision { dispatches, rejections, next_decision } = @decide(now, arrivals)

  var numbered = List<(Int, Dispatch<T>)>()
  spec plain = dispatches
  for at, dispatch in take dispatches {
    invariant identical(numbered.map(each => each.1), plain[..at])
    invariant every each in numbered { @workers[each.1.worker].status.unended == each.0 }

    number = @workers[dispatch.worker].status.unended else panic("the batch has only just started")
    numbered.push((number, dispatch))
  }

  NumberedDecision { dispatches: numbered, rejections, next_decision, ignored }
}

// Hands back the waiting items whose values are picked. It dispatches and rejects nothing.
//
// A picked item stays if the rest of its batch would have too much padding, would have no time in
// the table, or would take time that a batch which can still start in time needs.
pub fn Batcher.cancel(edit self, now: MonotonicTime, picks: pure fn(T) -> Bool) -> Cancellation<T> {
  claim never panics
  claim terminates

  // Only the plans change, so workers count as busy, and the batcher as crowded, just as before.
  claim @is_replanned(old self)

  // Only picked items are handed back. Each is one that was waiting, and no longer is.
  claim every item in result.cancelled { picks(item.value) }
  claim every item: Item<T> {
    (old self).waiting_copies(item) == @waiting_copies(item) + copies(result.cancelled, item)
  }

  // Each worker in turn gives up picked items until no more can go, and keeps the rest.
  claim any given: GivenUp<T> {
    identical(result.cancelled, given.by_worker.flat_map(items => items))
      and given.by_worker.size == @workers.size
      and every number, each in old @workers {
        each.cancels(picks, now, @times, @max_padding, given.by_worker[number], @workers[number])
      }
  }

  // Whatever may leave, no batch is left to run just for items that were picked.
  claim every each in @workers { each.is_wanted(picks) }

  // However late the call is, it makes no item miss a start that it could still have made.
  claim every number, each in old @workers { each.keeps_starts(@workers[number], now) }

  // A caller that's on time is asked to call no sooner than it was before, or else than now, and
  // may then be a margin late.
  claim every asked: MonotonicTime? {
    if (old self).is_on_time(now) and (old self).is_safe_until(asked) {
      @is_safe_until(result.next_decision)
    }
  } by {
    safe_plans_keep_margins(old self, asked)
  }

  claim if (old self).is_on_time(now) and result.next_decision is some(next) {
    (old self).next_decision() is some(was) and next >= min(was, now)
  }

  // That's a margin before the earliest last moment, though never before that worker is free.
  claim (result.next_decision is none) == every each in @workers { each.plan.is_empty() }
  claim if result.next_decision is some(next) {
    (any each in @workers { not each.plan.is_empty() and ticks(next) == each.asks_at() })
      and every each in @workers { each.plan.is_empty() or ticks(next) <= each.asks_at() }
  }

  var cancelled = List<Item<T>>()
  spec var given = GivenUp<T> { by_worker: [] }
  for number, edit each in @workers {
    invariant given.by_worker.size == number
      and identical(cancelled, given.by_worker.flat_map(items => items))

    // The prover can find this one by itself, but it says what `given` holds.
    invariant every i in 0..number {
      (old @workers)[i].cancels(picks, now, @times, @max_padding, given.by_worker[i], @workers[i])
    }

    invariant every i in 0..number {
      (old @workers)[i].is_behind(now)
        or @workers[i].start_by() >= (old @workers)[i].start_kept(now)
    }

    gone = each.cancel(picks, now, @times, @max_padding)
    spec given = GivenUp { by_worker: given.by_worker + [gone] }
    cancelled.append(gone)
  }

  Cancellation { cancelled, next_decision: @next_decision() }
}

// Returns a copy of the waiting batches, by worker and then in the order that they'll run.
pub fn Batcher.plan<T: Owned + Copy>(self) -> List<Planned<T>> {
  claim never panics
  claim result.size == batch_count(@workers)
  claim lists_plans(result, @workers)

  var planned = List<Planned<T>>()
  for number, each in @workers {
    invariant planned.size == batch_count(@workers[..number])
    invariant lists_plans(planned, @workers[..number])

    proof latest_starts_are_last(each)
    for entry in each.plan {
      planned.push(Planned {
        worker: number,
        items: entry.batch.items,
        latest_start: entry.latest_start,
      })
    }
  }

  planned
}

fn Batcher.take_overdue(edit self, now: MonotonicTime) -> List<Overdue<T>> {
  claim every item: Item<T> {
    (old self).waiting_copies(item) == @waiting_copies(item) + overdue_copies(result, item)
  }

  claim if (old self).is_on_time(now) { result.is_empty() }
  claim every item: Item<T> {
    overdue_copies(result, item) == 0 or (old self).is_held_up(item, now)
  }

  claim every each in result { each.batch.obeys(@times, @max_padding) }
  claim @idle_workers(now) >= (old self).idle_workers(now)

  claim @is_on_time(now)
  claim @is_replanned(old self)
  claim @is_caught_up(old self, now) and identical(result, overdue_batches(old @workers, now))

  var overdue = List<Overdue<T>>()
  for number, edit each in @workers {
    invariant identical(overdue, overdue_batches((old @workers)[..number], now))

    overdue.append(each.take_overdue(number, now))
  }

  overdue
}

// Moves each stranded batch whole if there's room for it, the most urgent first. Returns the items
// of all the other batches, in the order that the plan had them.
fn Batcher.move_whole(
  edit self,
  take overdue: List<Overdue<T>>,
  now: MonotonicTime,
) -> List<Item<T>> {
  proved require @is_on_time(now), every each in overdue { each.batch.obeys(@times, @max_padding) }
  claim @is_on_time(now) and @is_replanned(old self)
  claim if (old overdue).is_empty() { result.is_empty() and identical(self, old self) }
  claim every item: Item<T> { copies(result, item) <= overdue_copies(old overdue, item) }
  claim every item: Item<T> {
    (old self).waiting_copies(item) + overdue_copies(old overdue, item)
      == @waiting_copies(item) + copies(result, item)
  }

  claim (old self).moves_all(old overdue, now, result, self)

  overdue.sort_by(each => each.batch.job.deadline)
  var unmoved = List<Overdue<T>>()
  spec queue = overdue
  for at, each in take overdue {
    invariant (old self).moves(queue[..at], now, unmoved, self)
    invariant @has_no_room_for(unmoved, now)
    invariant every item: Item<T> {
      overdue_copies(unmoved, item) <= overdue_copies(queue[..at], item)
    }

    invariant every item: Item<T> {
      (old self).waiting_copies(item) + overdue_copies(queue[..at], item)
        == @waiting_copies(item) + overdue_copies(unmoved, item)
    }

    spec before = self  // This is the `before` that `moves` asks for.
    if each.is_stranded and @best_placement(each.batch.job, now) is some(place) {
      @workers[place.worker].insert(place.slot, each.batch, proof_only(now))
      prove lacks_batch(before.workers, @workers, place.worker, place.slot.position)
    } else {
      unmoved.push(each)
    }
  }

  // Each worker's plan was in order of deadline, so this undoes the first sort.
  spec by_deadline = unmoved
  unmoved.sort_by(each => each.worker)
  spec turns = Moves { queue, unmoved: by_deadline, by_worker: unmoved }
  var items = List<Item<T>>()
  for at, each in take unmoved {
    invariant identical(items, turns.by_worker[..at].flat_map(other => other.batch.items))
    invariant every item: Item<T> {
      copies(items, item) == overdue_copies(turns.by_worker[..at], item)
    }

    items.append(each.batch.into_items())
  }

  items
}

// Admits the most urgent items first, and those with one deadline in order of length, so that
// neighbors end up together.
fn Batcher.admit_all(
  edit self,
  take items: List<Item<T>>,
  origin: Origin,
  now: MonotonicTime,
) -> List<Rejection<T>> {
  proved require @is_on_time(now)
  claim @is_on_time(now)
  claim @has_workers_of(old self) and @is_crowded_by(result, old self)
  claim every rejection in result {
    rejection.reason != :crowded or (origin == :arrival and @is_crowded(now))
  }

  claim rejects_hopeless(result, old items, now, @times)
  claim every rejection in result { rejection.has_true_reason(now, @times) }
  claim every item: Item<T> {
    (old self).waiting_copies(item) + copies(old items, item)
      == @waiting_copies(item) + rejected_copies(result, item)
  }

  claim are_among(result, old items)
  claim (old self).admits_all(old items, origin, now, result, self)
  claim @idle_workers(now) >= (old self).idle_workers(now) - ((old items).size - result.size)
  claim if lacked_room(result) {
    (old items).size - result.size >= (old self).idle_workers(now)
  }

  items.sort_by(item => (item.deadline, item.length))
  var rejections = List<Rejection<T>>()
  spec sorted = items
  for at, item in take items {
    invariant every other: Item<T> {
      (old self).waiting_copies(other) + copies(sorted[..at], other)
        == @waiting_copies(other) + rejected_copies(rejections, other)
    }

    // Without this, the proof that hopeless items are rejected needs a very long search.
    invariant every i in 0..at {
      can_finish_alone(sorted[i], now, @times) or rejected_copies(rejections, sorted[i]) > 0
    }

    invariant (old self).admits(sorted[..at], origin, now, rejections, self)
    invariant @idle_workers(now) >= (old self).idle_workers(now) - (at - rejections.size)

    spec before = self  // This is the `before` that `admits` asks for.
    if @admit(item, origin, now) is some(rejection) { rejections.push(rejection) }
  }

  rejections
}

// Gives an item a place in the plan, or hands it back.
fn Batcher.admit(
  edit self,
  take item: Item<T>,
  origin: Origin,
  now: MonotonicTime,
) -> Rejection<T>? {
  proved require @is_on_time(now)
  claim (result is none) == (old self).lets_in(old item, origin, now)
  claim @idle_workers(now) >= (old self).idle_workers(now) - 1
  claim if result is some(rejection) and lacked_room([rejection]) { @idle_workers(now) == 0 }
  claim @is_on_time(now)
  claim @has_workers_of(old self)
  claim if result is some(rejection) {
    identical(rejection.item, old item)
      and rejection.has_true_reason(now, @times)
      and (old self).rejects(rejection, origin, now, self)
  } else {
    can_finish_alone(old item, now, @times)
      and @has_gained(old item, old self)
      and @crowded_until == old @crowded_until
      and (old self).accepts(old item, origin, now, self)
  }

  alone = job_alone(item, @times) else return Rejection { item, reason: :too_long }
  if alone.duration > item.deadline - now { return Rejection { item, reason: :too_late } }

  if @best_opening(item, alone, now) is some(opening) {
    @join(opening, item, now)
    return none
  }

  prove every each in @workers {
    if each.is_idle(now) { each.can_take(alone, now) }
  } by {
    idle_worker_has_time(each, alone, now)
  }

  place = @best_placement(alone, now) else {
    // An outage of every worker says nothing about how much work there is.
    if @workers.any(each => not each.status.is_down) {
      @crowded_until = max(@crowded_until, item.deadline)
    }

    return Rejection { item, reason: :no_room }
  }

  if origin == :arrival and @is_crowded(now) and not @is_worth_a_batch(item, now) {
    return Rejection { item, reason: :crowded }
  }

  @workers[place.worker].insert(place.slot, Batch.new(item, alone), proof_only(now))
  prove lacks_batch(old @workers, @workers, place.worker, place.slot.position)
  none
}

fn Batcher.is_crowded(self, now: MonotonicTime) -> Bool { now < @crowded_until }

// Says whether an item may start a batch while the batcher is crowded. Batches that only just fit
// can't grow, so they would keep the plan full with little work done, long after a burst.
fn Batcher.is_worth_a_batch(self, item: Item<T>, now: MonotonicTime) -> Bool {
  proved require @is_on_time(now), @times.time(1, item.length) is not none
  claim result == (@idle_workers(now) > 0 or @has_room_for_full_batch(item, now))

  duration = @times.time(@times.full_size(item.length), item.length)
    else panic("the table has a time for a full batch")
  full = Job { duration, deadline: item.deadline }
  @workers.any(each => each.is_idle(now) or each.slot_for(full, now) is not none)
}

// Chooses the batch to which an item adds the least padding, and then the least time.
fn Batcher.best_opening(self, item: Item<T>, alone: Job, now: MonotonicTime) -> Opening? {
  proved require @is_on_time(now), alone.duration > 0s
  claim if result is some(opening) { @is_opening(opening, item, now) }
  claim @is_best(result, item, now)

  // A batch that's no quicker than the item alone can't move to another worker before this. Under
  // overload that rules out most batches, and asking every worker about each would be far too slow.
  first_gap = @workers.map(each => each.first_gap(alone.duration, now)).min()
    else panic("there's at least one worker")

  prove every job: Job {
    if job.duration >= alone.duration and @can_take(job, now) {
      job.deadline - first_gap >= job.duration
    }
  }

  largest_size = @times.largest_size()
  var best: Opening? = none, least_cost: (i128, Duration)? = none
  for number, each in @workers {
    // This takes a pass over the plan, and most workers have no batch that needs it.
    var room_to_grow = List<Duration>()
    for position, entry in each.plan {
      invariant room_to_grow.is_empty() or room_to_grow.size == each.plan.size
      invariant every at, longest in room_to_grow {
        each.can_grow_to(longest, at, item.deadline, now)
      }

      invariant (least_cost is none) == (best is none)
      invariant if best is some(opening) and least_cost is some(least) {
        @is_opening(opening, item, now) and @cost(opening.worker, opening.position, item) == least
      }

      invariant every done in 0..number {
        every at in 0..@workers[done].plan.size { @is_no_better(done, at, best, item, now) }
      }

      invariant every at in 0..position { @is_no_better(number, at, best, item, now) }

      if entry.batch.items.size >= largest_size { continue }
      job = entry.batch.job_with(item, @times, @max_padding) else continue
      added = (entry.batch.added_padding(item.length), job.duration - entry.batch.job.duration)
      if least_cost is some(least) and least <= added { continue }

      if room_to_grow.is_empty() { room_to_grow = each.room_to_grow(item.deadline, now) }
      may_move = job.duration < alone.duration or job.deadline - first_gap >= job.duration
      has_time = job.duration <= room_to_grow[position]
        or (may_move and @workers.any(other => other.slot_for(job, now) is not none))

      prove has_time == @can_join(number, position, item, now)
      if has_time {
        (best, least_cost) = (some(Opening { worker: number, position, job }), some(added))
      }
    }
  }

  best
}

// Adds an item to a batch. That changes the batch's job, so its best place is found again.
fn Batcher.join(edit self, opening: Opening, take item: Item<T>, now: MonotonicTime) {
  proved require @is_on_time(now)
  claim @is_on_time(now)
  proved require @is_opening(opening, item, now)
  claim @is_replanned(old self)
  claim @has_gained(old item, old self)
  claim grows_batch(old @workers, opening, old item, @workers)
  claim @idle_workers(now) >= (old self).idle_workers(now) - 1

  proof taking_allows_swapping(@workers[opening.worker], opening.position, opening.job, now)
  var grown = @workers[opening.worker].remove(opening.position)
  spec original = grown
  spec others = @workers
  prove lacks_batch(others, old @workers, opening.worker, opening.position)
  grown.add(item, opening.job)
  prove every other: Item<T> {
    copies(grown.items, other) == copies(original.items, other) + copies([old item], other)
  }

  place = @best_placement(opening.job, now) else panic("an opening has a worker with time for it")
  @workers[place.worker].insert(place.slot, grown, proof_only(now))
  prove lacks_batch(others, @workers, place.worker, place.slot.position)
  prove identical(
    @workers[place.worker].batches()[place.slot.position].items,
    original.items + [old item],
  )
}

// Chooses the worker on which a job, and the batches that it pushes forward, can start latest.
fn Batcher.best_placement(self, job: Job, now: MonotonicTime) -> Placement? {
  proved require @is_on_time(now), job.duration > 0s
  claim (result is not none) == @can_take(job, now)
  claim if result is some(place) {
    place.worker < @workers.size and @workers[place.worker].slot_for(job, now) == place.slot
  }

  var best: Placement? = none
  for number, each in @workers {
    slot = each.slot_for(job, now) else continue
    if best is some(other) and other.slot.reaches_back_to >= slot.reaches_back_to { continue }
    best = Placement { worker: number, slot }
  }

  best
}

// A batch may be due only to make way for the next on its worker. Other workers may have gained
// time since it was placed, so it moves if one of them can keep it waiting.
fn Batcher.postpone(edit self, now: MonotonicTime) {
  proved require @is_on_time(now)
  claim @is_on_time(now)
  claim @is_replanned(old self)
  claim (old self).postpones(now, self)
  claim every item: Item<T> { @waiting_copies(item) == (old self).waiting_copies(item) }

  if not @workers.any(each => each.is_due(now)) { return }

  var search = Search {
    takers: List.filled_by(@workers.size, number => number),
    refusals: List.filled(@workers.size, 0),
  }

  while @next_handover(edit search, now) is some(handover) {
    decreases @workers.count(each => each.is_due(now))

    // This is why a refusal needn't be asked for twice.
    invariant @is_covered_by(search, now)

    spec (before, searched) = (self, search)
    @hand_over(handover, proof_only(now))
    search.takers.push(handover.from)
    proof handover_keeps_cover(before, self, handover.from, searched, search, now)
  }
}

fn Batcher.hand_over(edit self, handover: Handover, now: ProofOnly<MonotonicTime>) {
  proved require @is_on_time(now), @is_handover(handover, now)
  claim @is_on_time(now) and @is_replanned(old self)
  claim @workers.count(each => each.is_due(now)) < (old @workers).count(each => each.is_due(now))
  claim every batch: Batch<T> { @batch_copies(batch) == (old self).batch_copies(batch) }
  claim every item: Item<T> { @waiting_copies(item) == (old self).waiting_copies(item) }
  claim @only_relieves(handover.from, old self, now)

  moved = @workers[handover.from].remove(0)
  edit taker = @workers[handover.to.worker]
  taker.insert(handover.to.slot, moved, proof_only(taker.ready_later(now)))
}

// Finds the first due batch that could wait on another worker.
fn Batcher.next_handover(self, edit search: Search, now: MonotonicTime) -> Handover? {
  proved require @is_covered_by(search, now)
  claim @is_covered_by(search, now)
  claim (result is none) == @is_settled(now)
  claim if result is some(handover) {
    @is_handover(handover, now)
      and every giver in @workers[..handover.from] { @must_keep(giver, now) }
  }

  for from, giver in @workers {
    if not giver.is_due(now) { continue }
    job = giver.plan[0].batch.job
    while search.takers.get(search.refusals[from]) is some(number) {
      decreases search.takers.size - search.refusals[from]

      if @workers[number].later_slot_for(job, now) is not none {
        to = @best_later_placement(job, now) else panic("that worker could keep it waiting")
        return Handover { from, to }
      }

      search.refusals[from] += 1
    }
  }

  none
}

// Chooses as `best_placement` does, among the workers that could keep the job waiting.
fn Batcher.best_later_placement(self, job: Job, now: MonotonicTime) -> Placement? {
  proved require job.duration > 0s
  claim (result is not none) == any each in @workers { each.can_keep_waiting(job, now) }
  claim if result is some(place) {
    place.worker < @workers.size and @workers[place.worker].is_later_slot(place.slot, job, now)
  }

  var best: Placement? = none
  for number, each in @workers {
    slot = each.later_slot_for(job, now) else continue
    if best is some(other) and other.slot.reaches_back_to >= slot.reaches_back_to { continue }
    best = Placement { worker: number, slot }
  }

  best
}

fn Batcher.start_due(edit self, now: MonotonicTime) -> List<Dispatch<T>> {
  proved require @is_on_time(now)
  claim every dispatch in result { is_sound(dispatch, now, @times, @max_padding) }
  claim keeps_workers_apart(result, now, old @workers, @workers)
  claim @has_numbered(result, old @last_dispatch)
  claim @has_settings_of(old self)
  claim every item: Item<T> {
    (old self).waiting_copies(item) == @waiting_copies(item) + dispatched_copies(result, item)
  }

  claim every each in @workers { each.can_wait(now) }
  claim @keeps_margins()
  claim starts_first_batches(result, old @workers, @workers)
  claim every dispatch in result { could_not_wait(dispatch, @workers[dispatch.worker]) }
  claim every dispatch in result { was_due(dispatch, now, (old @workers)[dispatch.worker]) }

  var dispatches = List<Dispatch<T>>()
  for number, edit each in @workers {
    // The prover can find these by itself, but slowly.
    invariant @has_settings_of(old self)
    invariant every i in number..@workers.size { identical(@workers[i], (old @workers)[i]) }
    invariant every i in 0..number { @workers[i].can_wait(now) }
    invariant every dispatch in dispatches {
      dispatch.worker < number
        and is_sound(dispatch, now, @times, @max_padding)
        and could_not_wait(dispatch, @workers[dispatch.worker])
        and was_due(dispatch, now, (old @workers)[dispatch.worker])
    }

    invariant keeps_workers_apart(dispatches, now, old @workers, @workers)
    invariant @has_numbered(dispatches, old @last_dispatch)
    invariant starts_first_batches(dispatches, old @workers, @workers)

    if not each.is_due(now) { continue }

    @last_dispatch = number_after(@last_dispatch)
    started = each.start_next(@last_dispatch, now)
    dispatches.push(Dispatch {
      worker: number,
      padded_length: started.padded_length,
      finishes_at: each.status.free_at,
      items: started.into_items(),
    })
  }

  dispatches
}

fn Batcher.next_decision(self) -> MonotonicTime? {
  claim if @keeps_margins() { @is_safe_until(result) }
  claim (result is none) == every each in @workers { each.plan.is_empty() }
  claim if result is some(next) {
    (any each in @workers { each.due_at() == next }) and every each in @workers {
      if each.due_at() is some(due) { next <= due }
    }
  }

  @workers.filter_map(each => each.due_at()).min()
}
