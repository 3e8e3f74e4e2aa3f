// Times each kind of call on a short plan, and on one that's 8 times as long. A call whose time is
// in proportion to the plan takes about 8 times as long, and a quadratic one about 64 times.
import batcher { Batcher, Item, Report, Row, Settings, TimeTable, WorkerCount }
import ./timing { at, best_time, scales_well }

// These are the numbers of batches on each worker.
const short_plan = 400
const long_plan = 8 * short_plan
const allowed_ratio = 30
const worker_counts: List<WorkerCount> = [1, 3]

type Call =
  | urgent_arrival
  | middling_arrival
  | patient_arrival
  | dispatch
  | late
  | very_late
  | early_end
  | short_delay
  | all_down
  | cancel_one
  | cancel_half

// An item's value is its deadline, in tens of milliseconds.
fn item_due(due: Duration) -> Item<Int> {
  Item { value: due.ms() / 10, length: 10, deadline: at(due) }
}

// Returns workers with no time to spare, as under overload. Each of their batches has one item, and
// space for more.
fn fully_booked(workers: WorkerCount, plan_size: Int) -> Batcher<Int> {
  times = TimeTable.new([10], [Row { size: 1, times: [10ms] }, Row { size: 4, times: [20ms] }])
  var batches = Batcher<Int>.new(Settings { times, workers, max_padding_percent: 0, margin: 0s })
  items = List.filled_by(workers * (plan_size + 1), index => item_due(10ms * (index / workers + 1)))
  _ = batches.decide(at(0s), items)
  if batches.plan().size != workers * plan_size { panic("the items are waiting, each alone") }
  batches
}

fn time_of(call: Call, batches: Batcher<Int>, workers: Int, plan_size: Int) -> Duration {
  halfway = 5ms * plan_size
  now = match call {
    :urgent_arrival | :middling_arrival | :patient_arrival => 0s
    :early_end | :short_delay | :all_down | :cancel_one | :cancel_half => 1ms
    :dispatch => 10ms
    :late => halfway
    :very_late => 1h
  }

  arrivals: List<Item<Int>> = match call {
    :urgent_arrival => [item_due(35ms)]
    :middling_arrival | :early_end => [item_due(halfway)]
    :patient_arrival => [item_due(1h)]
    :dispatch | :late | :very_late | :short_delay | :all_down | :cancel_one | :cancel_half => []
  }

  reports: List<Report> = match call {
    :early_end => [:ended(1)]
    :short_delay => [:busy(0, at(15ms))]
    :all_down => List.filled_by(workers, number => Report.down(number))
    else => []
  }

  best_time(batches, tries: 20, tried => {
    if call == :cancel_one {
      _ = tried.cancel(at(now), value => value == plan_size / 2)
    } else if call == :cancel_half {
      _ = tried.cancel(at(now), value => value % 2 == 0)
    } else if reports.is_empty() {
      _ = tried.decide(at(now), arrivals)
    } else {
      _ = tried.decide_with_reports(at(now), reports, arrivals)
    }
  })
}

fn main() -> u8 {
  var code: u8 = 0
  for workers in worker_counts {
    (few, many) = (fully_booked(workers, short_plan), fully_booked(workers, long_plan))
    for call in Call.all {
      (short, long) =
        (time_of(call, few, workers, short_plan), time_of(call, many, workers, long_plan))
      name = "{call} on {workers.with_noun("worker", "workers")}"
      if not scales_well(name, short, long, allowed_ratio) { code = 1 }
    }
  }

  code
}
