// Callers compare, print and take apart what `decide` returns. A new field in any of those records
// would break them, even if it had a default.
import ../batcher { Decision, Dispatch, Rejection }
import ../helpers { at, item, new_batcher }

fn first_decision() -> Decision<Int> {
  var batcher = new_batcher()
  batcher.decide(at(0s), [item(1, 100, 40ms), item(2, 10, 45ms)])
}

test "a decision equals one that a caller writes out" {
  items = [item(1, 100, 40ms)]
  expect first_decision() == Decision {
    dispatches: [Dispatch { worker: 0, items, padded_length: 100, finishes_at: at(40ms) }],
    rejections: [Rejection { item: item(2, 10, 45ms), reason: :no_room }],
    next_decision: none,
  }
}

test "a caller's patterns can list every field" {
  Decision { dispatches, rejections: _, next_decision: _ } = first_decision()
  Dispatch { worker, items: _, padded_length: _, finishes_at: _ } = dispatches[0]
  expect worker == 0
}
