import ../helpers { at }

fn whole(duration: Duration, due: Duration) -> Cut {
  Cut { leaving: [false, false], job: Job { duration, deadline: at(due) } }
}

fn shrunk(duration: Duration, due: Duration) -> Cut {
  Cut { leaving: [true, false], job: Job { duration, deadline: at(due) } }
}

// Returns a draft of two batches of 10 ms, due at 30 and 40, of which the first may shrink.
fn two_batches(first_from: Duration, second_from: Duration) -> Draft {
  spare = [30ms, 40ms, 50ms].map(due => Rank { deadline: at(due), has_shrunk: true, position: 0 })
  Draft.new([whole(10ms, 30ms), whole(10ms, 40ms)], [at(first_from), at(second_from)], 1ms, spare)
}

test "a cut that leaves too little time changes nothing" {
  var draft = two_batches(15ms, 15ms)
  expect not draft.try_cut(0, shrunk(15ms, 30ms))
  expect draft.is_in_time() and draft.cuts[0] == whole(10ms, 30ms)
  expect draft.try_cut(0, shrunk(14ms, 30ms)) and draft.cuts[0] == shrunk(14ms, 30ms)
}

test "a batch that's due later gives up its old rank" {
  var draft = two_batches(15ms, 15ms)
  expect not draft.try_cut(0, shrunk(25ms, 50ms)) and draft.try_cut(0, shrunk(24ms, 50ms))
}

test "a batch that shrinks goes behind one that shares its deadline" {
  var draft = two_batches(0s, 25ms)
  expect draft.try_cut(0, shrunk(10ms, 30ms))
  expect not draft.try_cut(0, shrunk(10ms, 40ms))
}
