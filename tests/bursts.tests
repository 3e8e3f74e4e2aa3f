// Sends a burst into steady traffic, and checks that its losses come to an end. That takes many
// calls, so no claim about one call of `decide` can say it.
import random
import ../batcher { Batcher, Item, Row, Settings, TimeTable }
import ../helpers { at, item }

// An item arrives after each gap, and is due a whole wait later.
data Traffic { settings: Settings, gap: Duration, wait: Duration }

// A round is as many arrivals as there are in one wait.
fn Traffic.round_size(self) -> Int { @wait.micros() / @gap.micros() + 1 }

// Returns how many items are rejected in each round, if the arrival at `burst_step` is a burst.
fn Traffic.losses(self, rounds: Int, burst_step: Int, burst_size: Int) -> List<Int> {
  var batcher = Batcher<Int>.new(@settings), next: MonotonicTime? = none
  var losses = List.filled(rounds, 0)
  for step in 0..rounds * @round_size() {
    now = @gap * step
    while next is some(time) and time < at(now) { next = batcher.decide(time).next_decision }

    count = if step == burst_step { burst_size } else { 1 }
    decision = batcher.decide(at(now), List.filled(count, item(step, 10, now + @wait)))
    next = decision.next_decision
    losses[step / @round_size()] += decision.rejections.size
  }

  losses
}

// The load is up to 70% of what the workers can carry in full batches, and the wait is long enough
// to fill a batch and run it.
fn random_traffic(edit rng: random.Rng) -> Traffic {
  sizes: List<Int> = [1, 2, 4, 8]
  (workers, row_count) = (rng.between(1, 4), rng.between(2, sizes.size))
  (setup, per_item) = (1ms * rng.between(4, 20), 100us * rng.between(0, 20))
  margin = 100us * [0, 0, 1, 5, 10][rng.below(5)]
  rows = sizes[..row_count].map(size => Row { size, times: [setup + per_item * size] })
  (full_size, full_time) = (sizes[row_count - 1], rows[row_count - 1].times[0] + margin)
  gap = full_time * 100 / (full_size * workers * rng.between(40, 70))
  Traffic {
    settings: Settings { times: TimeTable([10], rows), workers, max_padding_percent: 0, margin },
    gap,
    wait: (full_time + gap * full_size) * rng.between(100, 400) / 100,
  }
}

test "workers that kept up before a burst keep up again soon after it" (seed: u16) {
  var rng = random.new(seed)
  traffic = random_traffic(edit rng)
  round = traffic.round_size()

  // The burst comes in round 2.
  losses = traffic.losses(12, 2 * round + rng.below(round), rng.between(1, 6 * round))
  expect losses[..2].sum() == 0
  expect losses[5..].sum() == 0
}

// README.md warns of this. Each batch has room to fill when it's let in, but the one ahead of it
// then waits until its last moment, and uses that room up.
test "near capacity and with short waits, a burst's losses can still go on" {
  rows = [(1, 10ms), (2, 11ms), (4, 13ms)].map(((size, time)) => Row { size, times: [time] })
  settings = Settings {
    times: TimeTable([10], rows),
    workers: 2,
    max_padding_percent: 0,
    margin: 0s,
  }

  traffic = Traffic { settings, gap: 1800us, wait: 27ms }
  expect traffic.losses(100, 278, 1).sum() == 0

  // The last 50 rounds have 800 items.
  expect traffic.losses(100, 278, 20)[50..].sum() == 282
}
