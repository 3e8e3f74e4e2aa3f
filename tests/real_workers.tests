// Runs a caller against workers that don't keep to the table, and looks at what really happens to
// them over many calls.
import random
import ../batcher { Allowance, Item, Report }
import ../helpers { at, item, new_batcher }

const workers = 3
const item_count = 1000

data Trial {
  // Items arrive this far apart on average, and each is due 50 to 150 ms later.
  gap: Duration,
  // Each batch really takes between these percentages of the table's time.
  quickest: Int = 50,
  slowest: Int = 80,
  reports_ends: Bool = true,
  allowance: Allowance? = none,
  // Worker 0 never finishes its first batch, and may be reported down when that's overdue.
  hangs: Bool = false,
  reports_down: Bool = false,
}

data Tally { served: Int = 0, refused: Int = 0, sent_on_top: Int = 0 }

// Something that a worker will do, which the caller can then report.
data Event { time: MonotonicTime, worker: Int, report: Report }

fn Trial.run(self, seed: Int) -> Tally {
  var batcher = new_batcher(workers, allowance: @allowance)
  var traffic = random.new(seed), speeds = random.new(seed + 1)
  var tally = Tally {}, events = List<Event>(), running = List.filled(workers, 0)
  var sent = 0, arrives = 0s, asked_for: MonotonicTime? = none
  while sent < item_count or asked_for is not none {
    next_arrival = if sent < item_count { some(at(arrives)) } else { none }
    wakes = [next_arrival, asked_for, events.map(event => event.time).min()]
    now = wakes.filter_map(time => time).min() else panic("there's something to wait for")

    var reports = List<Report>()
    for event in events.filter(each => each.time == now) {
      is_end = event.report is :ended(_)
      if is_end { running[event.worker] -= 1 }
      if @reports_ends or not is_end { reports.push(event.report) }
    }

    events.retain(event => event.time != now)

    var arrivals = List<Item<Int>>()
    if next_arrival == now {
      length: Size = if traffic.chance(0.3) { 100 } else { 10 }
      arrivals.push(item(sent, length, arrives + 1ms * traffic.between(50, 150)))
      arrives += 1us * traffic.between(1, 2 * @gap.micros())
      sent += 1
    }

    decision = batcher.decide_with_reports(now, reports, arrivals)
    asked_for = decision.next_decision

    // A true end is only stale if another batch was sent on top of its own.
    expect decision.ignored == [] or tally.sent_on_top > 0
    expect decision.rejections.all(rejection => now <= rejection.item.deadline)
    tally.refused += decision.rejections.size

    for (number, dispatch) in decision.dispatches {
      worker = dispatch.worker
      tally.served += dispatch.items.size
      if running[worker] > 0 { tally.sent_on_top += 1 }
      running[worker] += 1

      if not (@hangs and worker == 0) {
        time = now + (dispatch.finishes_at - now) * speeds.between(@quickest, @slowest) / 100
        events.push(Event { time, worker, report: :ended(number) })
      } else if @reports_down {
        events.push(Event { time: dispatch.finishes_at, worker, report: :down(worker) })
      }
    }
  }

  expect tally.served + tally.refused == item_count
  tally
}

test "reporting early ends gets more items served" {
  seed = each(0..5)
  (told, untold) = (Trial { gap: 2ms }.run(seed), Trial { gap: 2ms, reports_ends: false }.run(seed))
  expect told.refused < untold.refused and told.sent_on_top == 0
}

test "with the allowance, no batch is sent on top of one that overruns" (seed: u16) {
  expect Trial { gap: 4ms, slowest: 150, allowance: 5ms }.run(seed).sent_on_top == 0
}

test "without it, some are" {
  expect Trial { gap: 4ms, slowest: 150 }.run(1).sent_on_top > 0
}

test "a hung worker gets no more batches, and costs fewer items if it's reported down" {
  seed = each(0..5)
  trial = Trial { gap: 6ms, hangs: true, allowance: 5ms }
  (hung, down) = (trial.run(seed), Trial { ..trial, reports_down: true }.run(seed))
  expect hung.sent_on_top == 0 and down.sent_on_top == 0
  expect down.refused < hung.refused
}

test "without the allowance, only a report stops a hung worker being given batches" {
  expect Trial { gap: 6ms, hangs: true }.run(1).sent_on_top > 0
  expect Trial { gap: 6ms, hangs: true, reports_down: true }.run(1).sent_on_top == 0
}
