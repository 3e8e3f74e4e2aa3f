// Forms batches as late as is safe, from a table of processing times and each item's own deadline.
//
// A Batcher reads no clock and runs nothing. Call `decide` whenever items arrive, and at the time
// that it last asked for. To tell it what the workers really do, call `decide_with_reports`
// instead. To take out items that are no longer wanted, call `cancel`.
//
// This file has the public types and calls. The stages of a decision are in decide/, and run in
// this order: reports, overdue, admission, handover and dispatch. Beside each file is one whose
// name ends in _terms, which has the spec functions and lemmas for its claims.

pub module

part batcher_terms
part decide/reports, decide/report_terms
part decide/overdue, decide/overdue_terms
part decide/admission, decide/admission_terms
part decide/handover, decide/handover_terms
part decide/dispatch, decide/dispatch_terms
part decide/slots, decide/slot_terms

import ./batch { Batch, Job, copies, is_padded_to, job_alone, pads_within }
import ./last_moment { ticks }
import ./status { Status }
import ./time_table
import ./worker {
  Overdue, Slot, Worker, idle_worker_has_time, latest_starts_are_last, taking_allows_swapping,
}

pub type TimeTable = time_table.TimeTable
pub type Row = time_table.Row
pub type TableError = time_table.TableError
pub type Item<T: Owned> = batch.Item<T>
pub type Percent = batch.Percent
pub type WorkerCount = Int where it >= 1
pub type Margin = batch.Margin
pub type Allowance = status.Allowance
pub type Report = status.Report

pub data Settings {
  times: TimeTable,
  workers: WorkerCount,
  // The most of a batch, measured as its size times its padded length, that may be padding.
  max_padding_percent: Percent,
  // How late your calls of `decide` may be. It has no default, since 0s only suits a simulated
  // clock. On a real one, every timer would fire just after its batch's last moment.
  margin: Margin,
  // By setting this, you promise to report every batch's end. A call that finds a worker's time up,
  // and its end not reported, then counts it as busy for this much longer.
  overrun_allowance: Allowance? = none,
}

// A batch to start now. Workers are numbered from 0.
pub data Dispatch<T: Owned> {
  worker: Size,
  items: List<Item<T>>,
  padded_length: Size,
  finishes_at: MonotonicTime,
}

pub type Reason =
  | too_long  // The table has no time for an item of this length.
  | too_late  // It would miss its deadline even if it started now, alone.
  | no_room   // The workers are down, busy, or taken by items that were accepted before it.
  | crowded   // It would fit alone, but room is short, and its batch would have no time to fill.

pub data Rejection<T: Owned> { item: Item<T>, reason: Reason }

pub data Decision<T: Owned> {
  dispatches: List<Dispatch<T>>,
  rejections: List<Rejection<T>>,
  // When to call again if nothing arrives first. It's none if no item is waiting.
  next_decision: MonotonicTime?,
}

// A Decision for a caller that reports. It's a type of its own because other callers compare a
// Decision or a Dispatch and take it apart, so a new field in either would break them.
pub data NumberedDecision<T: Owned> {
  // Each comes after its number, which counts from 1 across all workers and all calls.
  dispatches: List<(Int, Dispatch<T>)>,
  rejections: List<Rejection<T>>,
  next_decision: MonotonicTime?,
  // The ends that didn't count, and the reports on workers that don't exist, in the order given.
  ignored: List<Report>,
}

pub data Cancellation<T: Owned> {
  // These are in the order that they had in the plan. Any other waiting item is still on its way.
  cancelled: List<Item<T>>,
  // This replaces the time that you had. If it has already come, ask for a decision at once.
  next_decision: MonotonicTime?,
}

// A batch that's waiting. Any later call may change any of this, by its arrivals, reports or picks,
// or just by its time.
pub data Planned<T: Owned> { worker: Size, items: List<Item<T>>, latest_start: MonotonicTime }

pub type Batcher<T: Owned> {
  times: TimeTable,
  max_padding: Percent,
  overrun_allowance: Allowance?,
  workers: List<Worker<T>>,
  // The latest deadline of all the items that have had :no_room while some worker was up.
  crowded_until: MonotonicTime = MonotonicTime.distant_past(),
  last_dispatch: Int = 0,
}
  claim @workers.size >= 1
  claim every each in @workers { each.obeys(@times, @max_padding) }

pub fn Batcher.new(take settings: Settings) -> Batcher<T> {
  claim never panics
  claim every item: Item<T> { result.waiting_copies(item) == 0 }
  claim identical(result.times, old settings.times)
    and result.max_padding == old settings.max_padding_percent
  claim result.overrun_allowance == old settings.overrun_allowance and result.last_dispatch == 0
  claim result.workers.size == old settings.workers
  claim every each in result.workers {
    each.margin == old settings.margin
      and each.status.free_at == MonotonicTime.distant_past()
      and each.status.unended is none
      and not each.status.is_down
  }

  claim every now: MonotonicTime { result.is_on_time(now) and not result.is_crowded(now) }

  Batcher {
    workers: List.filled_by(settings.workers, _ => Worker<T>.new(settings.margin)),
    max_padding: settings.max_padding_percent,
    overrun_allowance: settings.overrun_allowance,
    times: settings.times,
  }
}

// Accepts or rejects each arrival, and returns the batches that can't wait any longer.
//
// If a worker is down or busy for longer than planned, its batches that can't start in time move
// whole where there's room. Those that can't, and those that the call is too late for, are formed
// again, and any of their items that no longer fit are rejected.
pub fn Batcher.decide(
  edit self,
  now: MonotonicTime,
  take arrivals: List<Item<T>> = [],
) -> Decision<T> {
  claim never panics
  claim terminates
  claim @has_settings_of(old self)

  // Overruns are allowed for first. That changes nothing unless the allowance is set.
  spec start = (old self).with_overruns(now)
  claim @overrun_allowance is not none or identical(start, old self)

  // Each batch is in time, within the padding limit, and on a worker that's up and free.
  claim every dispatch in result.dispatches { is_sound(dispatch, now, @times, @max_padding) }
  claim keeps_workers_apart(result.dispatches, now, start.workers, @workers)
  claim @has_numbered(result.dispatches, old @last_dispatch)

  // Whatever counts as busy, with the allowance set a worker's last batch was reported ended.
  claim every dispatch in result.dispatches {
    @overrun_allowance is none or (old @workers)[dispatch.worker].status.unended is none
  }

  // It couldn't have waited on its own worker, or on one that starts nothing in this call.
  claim every dispatch in result.dispatches { could_not_wait(dispatch, @workers[dispatch.worker]) }
  claim could_not_move(result.dispatches, now, @workers)

  // Whatever counts as waiting, while a worker is idle only a batch's own deadline can start it.
  claim every dispatch in result.dispatches {
    every each in @workers { not each.is_idle(now) or is_pressing(dispatch, each.margin) }
  }

  // An item that can't finish even alone comes straight back.
  claim rejects_hopeless(result.rejections, old arrivals, now, @times)
  claim every rejection in result.rejections { rejection.has_true_reason(now, @times) }

  // A stranded batch moves whole exactly if there's room for it at its turn. Then items take turns,
  // and each is accepted exactly if there's room for it, unless it's an arrival that's crowded out.
  claim any stages: Stages<T> { stages.describe(start, now, old arrivals, result, self) }

  // Only :no_room while some worker is up makes the batcher crowded, until that item's deadline.
  claim @is_crowded_by(result.rejections, old self)

  // Whatever is turned away, a call that finds every worker down leaves the crowding as it was.
  claim if @workers.all(each => each.status.is_down) { @crowded_until == old @crowded_until }

  // Whatever the turns do, :crowded is only given to arrivals, and only while it's crowded.
  claim every rejection in result.rejections {
    rejection.reason != :crowded or (@is_crowded(now) and copies(old arrivals, rejection.item) > 0)
  }

  // Whatever counts as room, a call that's on time only gives :no_room or :crowded if it accepts at
  // least as many arrivals as there were idle workers.
  claim if start.is_on_time(now) and lacked_room(result.rejections) {
    (old arrivals).size - result.rejections.size >= start.idle_workers(now)
  }

  // A caller that comes back when it's asked to is on time, and then only arrivals are rejected,
  // unless an item's own worker has an overdue batch.
  claim @is_safe_until(result.next_decision)
  claim if start.is_on_time(now) { are_among(result.rejections, old arrivals) }
  claim every rejection in result.rejections {
    copies(old arrivals, rejection.item) > 0 or start.is_in_overdue_plan(rejection.item, now)
  }

  claim if result.next_decision is some(next) { next > now }
  claim (result.next_decision is none) == every each in @workers { each.plan.is_empty() }

  // It doesn't ask to be called any sooner than a margin before some batch's last moment.
  claim if result.next_decision is some(next) {
    any each in @workers { each.must_start_by(0, ticks(next) + each.margin.micros()) }
  }

  // No item is lost, repeated or made up.
  claim every item: Item<T> {
    (old self).waiting_copies(item) + copies(old arrivals, item)
      == @waiting_copies(item)
        + dispatched_copies(result.dispatches, item)
        + rejected_copies(result.rejections, item)
  }

  @allow_for_overruns(now)
  overdue = @take_overdue(now)
  spec overdue_taken = self
  loose_items = @move_whole(overdue, now)
  spec moved = self
  spec was_loose = loose_items  // The next line uses the list up.
  var rejections = @admit_all(loose_items, :overdue, now)
  spec overdue_admitted = self
  spec dropped = rejections.size
  rejections.append(@admit_all(arrivals, :arrival, now))
  spec arrivals_admitted = self
  prove moved.has_worker_up() == (old self).has_worker_up()
  prove overdue_admitted.has_worker_up() == (old self).has_worker_up()
  prove @is_crowded_by(rejections, old self)
  prove every item in was_loose { start.is_in_overdue_plan(item, now) } by {
    prove copies(was_loose, item) > 0
  }

  @postpone(now)
  spec stages = Stages {
    overdue_taken,
    moved,
    overdue_admitted,
    arrivals_admitted,
    postponed: self,
    loose_items: was_loose,
    dropped,
  }

  dispatches = @start_due(now)
  prove every each in @workers {
    each.plan.is_empty() or each.must_start_by(0, each.start_by())
  } by {
    latest_starts_are_last(each)
  }

  prove could_not_move(dispatches, now, @workers)
  proof idle_worker_leaves_only_pressing(dispatches, now, @workers)

  decision = Decision { dispatches, rejections, next_decision: @next_decision() }
  prove stages.describe(start, now, old arrivals, decision, self)
  decision
}

// Applies the reports in the order given, and then decides as `decide` does.
pub fn Batcher.decide_with_reports(
  edit self,
  now: MonotonicTime,
  reports: [Report],
  take arrivals: List<Item<T>> = [],
) -> NumberedDecision<T> {
  claim never panics
  claim terminates

  // The reports take effect first. Then the answer is that of one call of `decide`.
  spec heard = (old self).with_reports(reports)
  spec answer = result.without_numbers()
  claim result.ignored == (old self).ignored_among(reports)
  claim before Batcher<T>.decide(batcher, time, items) {
    identical(batcher, heard) and time == now and identical(items, old arrivals)
  }

  claim Batcher.decide.calls.size == 1
  claim any Batcher<T>.decide() returned decision { identical(decision, answer) }

  // What `decide` claims of the batcher afterward still holds.
  spec start = heard.with_overruns(now)
  claim @has_settings_of(old self) and @is_crowded_by(answer.rejections, heard)
  claim if @workers.all(each => each.status.is_down) { @crowded_until == old @crowded_until }
  claim keeps_workers_apart(answer.dispatches, now, start.workers, @workers)
  claim @has_numbered(answer.dispatches, old @last_dispatch)
  claim @is_safe_until(answer.next_decision)
  claim any stages: Stages<T> { stages.describe(start, now, old arrivals, answer, self) }

  // The numbers count on from the last, and each is the one that will free its worker.
  claim every at, numbered in result.dispatches {
    @workers[numbered.1.worker].status.unended == numbered.0
      and (numbered.0 == old @last_dispatch + at + 1
        or old @last_dispatch + result.dispatches.size > Int.max_value())
  }

  // A worker that's down gets no batch.
  claim every (_, dispatch) in result.dispatches {
    not (old @workers)[dispatch.worker].status.ends_up_down(dispatch.worker, reports)
  }

  // Nor does one that was busy or, with the allowance set, one whose last batch hadn't been
  // reported ended, unless this call reports the end of that very batch.
  claim every (_, dispatch) in result.dispatches {
    before = (old @workers)[dispatch.worker].status
    (before.free_at <= now and (@overrun_allowance is none or before.unended is none))
      or (before.unended is some(latest) and reports.has(:ended(latest)))
  }

  // If the call is on time, an accepted item is only turned away if its own worker is down, or is
  // busy for longer than it was going to be.
  claim if (old self).is_on_time(now) {
    every rejection in result.rejections {
      copies(old arrivals, rejection.item) > 0 or any number, each in old @workers {
        status = start.workers[number].status
        each.waiting_copies(rejection.item) > 0
          and (status.is_down or status.free_at > max(each.status.free_at, now))
      }
    }
  }

  ignored = @hear_all(reports)
  Decision { dispatches, rejections, next_decision } = @decide(now, arrivals)

  var numbered = List<(Int, Dispatch<T>)>()
  spec plain = dispatches
  for at, dispatch in take dispatches {
    invariant identical(numbered.map(each => each.1), plain[..at])
    invariant every each in numbered { @workers[each.1.worker].status.unended == each.0 }

    number = @workers[dispatch.worker].status.unended else panic("the batch has only just started")
    numbered.push((number, dispatch))
  }

  NumberedDecision { dispatches: numbered, rejections, next_decision, ignored }
}

// Hands back the waiting items whose values are picked. It dispatches and rejects nothing.
//
// A picked item stays if the rest of its batch would have too much padding, would have no time in
// the table, or would take time that a batch which can still start in time needs.
pub fn Batcher.cancel(edit self, now: MonotonicTime, picks: pure fn(T) -> Bool) -> Cancellation<T> {
  claim never panics
  claim terminates

  // Only the plans change, so workers count as busy, and the batcher as crowded, just as before.
  claim @is_replanned(old self)

  // Only picked items are handed back. Each is one that was waiting, and no longer is.
  claim every item in result.cancelled { picks(item.value) }
  claim every item: Item<T> {
    (old self).waiting_copies(item) == @waiting_copies(item) + copies(result.cancelled, item)
  }

  // Each worker in turn gives up picked items until no more can go, and keeps the rest.
  claim any given: GivenUp<T> {
    identical(result.cancelled, given.by_worker.flat_map(items => items))
      and given.by_worker.size == @workers.size
      and every number, each in old @workers {
        each.cancels(picks, now, @times, @max_padding, given.by_worker[number], @workers[number])
      }
  }

  // Whatever may leave, no batch is left to run just for items that were picked.
  claim every each in @workers { each.is_wanted(picks) }

  // However late the call is, it makes no item overdue that wasn't already.
  claim every number, each in old @workers { each.keeps_starts(@workers[number], now) }

  // A caller that's on time is asked to call no sooner than it was before, or else than now, and
  // may then be a margin late.
  claim every asked: MonotonicTime? {
    if (old self).is_on_time(now) and (old self).is_safe_until(asked) {
      @is_safe_until(result.next_decision)
    }
  } by {
    safe_plans_keep_margins(old self, asked)
  }

  claim if (old self).is_on_time(now) and result.next_decision is some(next) {
    (old self).next_decision() is some(was) and next >= min(was, now)
  }

  // That's a margin before the earliest last moment, though never before that worker is free.
  claim (result.next_decision is none) == every each in @workers { each.plan.is_empty() }
  claim if result.next_decision is some(next) {
    (any each in @workers { not each.plan.is_empty() and ticks(next) == each.asks_at() })
      and every each in @workers { each.plan.is_empty() or ticks(next) <= each.asks_at() }
  }

  var cancelled = List<Item<T>>()
  spec var given = GivenUp<T> { by_worker: [] }
  for number, edit each in @workers {
    invariant given.by_worker.size == number
      and identical(cancelled, given.by_worker.flat_map(items => items))

    // The prover can find this one by itself, but it says what `given` holds.
    invariant every i in 0..number {
      (old @workers)[i].cancels(picks, now, @times, @max_padding, given.by_worker[i], @workers[i])
    }

    invariant every i in 0..number { (old @workers)[i].keeps_first_floor(@workers[i], now) }

    gone = each.cancel(picks, now, @times, @max_padding)
    spec given = GivenUp { by_worker: given.by_worker + [gone] }
    cancelled.append(gone)
  }

  Cancellation { cancelled, next_decision: @next_decision() }
}

// Returns a copy of the waiting batches, by worker and then in the order that they'll run.
pub fn Batcher.plan<T: Owned + Copy>(self) -> List<Planned<T>> {
  claim never panics
  claim result.size == batch_count(@workers)
  claim lists_plans(result, @workers)

  var planned = List<Planned<T>>()
  for number, each in @workers {
    invariant planned.size == batch_count(@workers[..number])
    invariant lists_plans(planned, @workers[..number])

    proof latest_starts_are_last(each)
    for entry in each.plan {
      planned.push(Planned {
        worker: number,
        items: entry.batch.items,
        latest_start: entry.latest_start,
      })
    }
  }

  planned
}
