// Says whether a long queue of jobs can all run in time, and is quick to say so again after a
// change.
//
// Times are counted in microseconds from the clock's start, so that nothing is clamped.

// This is later than any deadline and margin add up to.
pub const horizon = 1 << 62

// What some jobs that run one after another ask of their worker. A `Span?` is none if they can't
// all run in time, whenever the worker is free.
pub data Span {
  // The time that they take, with a margin after each.
  work: Int,
  // The last moment at which the first can start.
  start_by: Int,
  // The soonest that a job after them could start.
  free_from: Int,
} where 0 <= work <= free_from <= horizon and 0 <= start_by <= horizon - work

pub fn no_jobs() -> Span { Span { work: 0, start_by: horizon, free_from: 0 } }

pub fn joined(front: Span?, back: Span?) -> Span? {
  (first, second) = (try front, try back)
  if first.free_from > second.start_by { return none }

  Span {
    work: first.work + second.work,
    start_by: min(first.start_by, second.start_by - first.work),
    free_from: max(first.free_from + second.work, second.free_from),
  }
}

pub spec fn all_joined(spans: [Span?]) -> Span? {
  if spans.is_empty() { no_jobs() } else { joined(spans[0], all_joined(spans[1..])) }
}

// The first level is the queue, and each of the others joins the spans of the one before in pairs.
pub type SpanTree { levels: List<List<Span?>> }
  claim @levels.size > 0 and @levels[@levels.size - 1].size <= 1
  claim every at in 1..@levels.size { is_paired(@levels[at - 1], @levels[at]) }

pub spec fn SpanTree.queue(self) -> [Span?] { @levels[0] }

spec fn is_paired(lower: [Span?], upper: [Span?]) -> Bool {
  upper.size == (lower.size + 1) / 2 and every at, span in upper {
    span
      == if 2 * at + 1 < lower.size {
        joined(lower[2 * at], lower[2 * at + 1])
      } else {
        lower[2 * at]
      }
  }
}

fn pair(spans: [Span?], at: Size) -> Span? {
  proved require 2 * at < spans.size

  if 2 * at + 1 < spans.size { joined(spans[2 * at], spans[2 * at + 1]) } else { spans[2 * at] }
}

pub fn SpanTree.new(take queue: List<Span?>) -> SpanTree {
  claim result.queue() == old queue

  var levels: List<List<Span?>> = [queue]
  while levels[levels.size - 1].size > 1 {
    decreases levels[levels.size - 1].size

    lower = levels[levels.size - 1]
    upper = List.filled_by((lower.size + 1) / 2, at => pair(lower, at))
    levels.push(upper)
  }

  SpanTree { levels }
}

pub fn SpanTree.set(edit self, index: Size, span: Span?) {
  proved require index < @queue().size
  claim @queue() == (old self).queue().with_item_at(index, span)

  var at = index
  @levels[0][at] = span
  for level in 1..@levels.size {
    invariant every i in level..@levels.size { @levels[i] == (old @levels)[i] }
    invariant @levels[level - 1]
      == (old @levels)[level - 1].with_item_at(at, @levels[level - 1][at])
    invariant every i in 1..level { is_paired(@levels[i - 1], @levels[i]) }

    at /= 2
    @levels[level][at] = pair(@levels[level - 1], at)
  }
}

pub fn SpanTree.is_in_time(self) -> Bool {
  claim result == (all_joined(@queue()) is not none)

  proof levels_agree(self, @levels.size - 1)
  @levels[@levels.size - 1].all(span => span is not none)
}

proof fn levels_agree(tree: SpanTree, level: Int) {
  require 0 <= level < tree.levels.size
  claim all_joined(tree.levels[level]) == all_joined(tree.levels[0])

  if level > 0 {
    levels_agree(tree, level - 1)
    pairing_changes_nothing(tree.levels[level - 1], tree.levels[level])
  }
}

proof fn pairing_changes_nothing(lower: [Span?], upper: [Span?]) {
  require is_paired(lower, upper)
  claim all_joined(lower) == all_joined(upper)

  if lower.size >= 2 { pairing_changes_nothing(lower[2..], upper[1..]) }
}
