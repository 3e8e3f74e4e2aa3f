// What the timing scripts share. It has no main, so it isn't run itself.
import batcher { Batcher }

pub fn at(offset: Duration) -> MonotonicTime { MonotonicTime.distant_past() + offset }

// Makes a call on a fresh copy of the batcher for each try. It returns the shortest time, so that a
// busy machine doesn't change the answer.
pub fn best_time<T: Owned + Copy>(
  batches: Batcher<T>,
  tries: Int,
  call: fn(edit Batcher<T>),
) -> Duration {
  var best = 1h
  for _ in 0..tries {
    var tried = copy batches
    began = Clock.monotonic()
    call(edit tried)
    best = min(best, Clock.monotonic() - began)
  }

  best
}

// Prints a time, and says whether it's within its limit.
pub fn is_quick(name: Str, time: Duration, limit: Duration) -> Bool {
  Console.print("{name}: {time}, of {limit}")
  time <= limit
}

// Prints the times for a small input and a large one, and says whether they're within this ratio.
pub fn scales_well(name: Str, small: Duration, large: Duration, allowed_ratio: Int) -> Bool {
  Console.print("{name}: {small}, and then {large}")
  large <= small * allowed_ratio
}
