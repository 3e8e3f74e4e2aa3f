// Times single calls on a short plan and on one that's 8 times as long. A call whose time is in
// proportion to the plan takes about 8 times as long, and a quadratic one about 64 times.
import batcher { Batcher, Item, Row, Settings, TimeTable }

const short_plan = 500
const long_plan = 8 * short_plan
const allowed_ratio = 30

fn at(offset: Duration) -> MonotonicTime { MonotonicTime.distant_past() + offset }

fn item_due(due: Duration) -> Item<Int> { Item { value: 0, length: 10, deadline: at(due) } }

// Returns a worker with no time to spare, as under overload. Each of its batches has one item, and
// space for more.
fn fully_booked(batch_count: Int) -> Batcher<Int> {
  times = TimeTable.new([10], [Row { size: 1, times: [10ms] }, Row { size: 4, times: [20ms] }])
  var batches = Batcher<Int>.new(Settings { times, workers: 1, max_padding_percent: 0, margin: 0s })
  _ = batches.decide(at(0s), List.filled_by(batch_count + 1, index => item_due(10ms * (index + 1))))
  if batches.plan().size != batch_count { panic("all but the first item are waiting, each alone") }
  batches
}

// Takes the best of many tries, so that a busy machine doesn't change the answer.
fn time_of(batches: Batcher<Int>, now: MonotonicTime, arrivals: [Item<Int>]) -> Duration {
  var best = 1h
  for _ in 0..20 {
    var tried = copy batches
    began = Clock.monotonic()
    decision = tried.decide(now, arrivals)
    best = min(best, Clock.monotonic() - began)
    if decision.rejections.is_empty() { panic("each of these calls has to turn items away") }
  }

  best
}

fn scales(name: Str, now: MonotonicTime, arrivals: [Item<Int>]) -> Bool {
  short = time_of(fully_booked(short_plan), now, arrivals)
  long = time_of(fully_booked(long_plan), now, arrivals)
  Console.print("{name}: {short} with {short_plan} batches, and {long} with {long_plan}")
  long <= short * allowed_ratio
}

fn main() -> u8 {
  results = [
    scales("an urgent arrival", at(0s), [item_due(35ms)]),
    scales("a call after a long stall", at(1h), []),
  ]

  if results.has(false) { 1 } else { 0 }
}
