// A job that takes `duration`, and can start from `from` until `wait` after that.
data Window { from: u8, wait: u8, duration: u8 }

fn span_of(window: Window?) -> Span? {
  Window { from, wait, duration } = window else return no_jobs()
  Span { work: duration, start_by: Int(from) + wait, free_from: Int(from) + duration }
}

fn all_start(queue: [Window?]) -> Bool {
  var clock = 0
  for window in queue.filter_map(each => each) {
    if clock > Int(window.from) + window.wait { return false }
    clock = max(clock, Int(window.from)) + window.duration
  }

  true
}

expect SpanTree.new([]).is_in_time()

test "a tree agrees with running the jobs in order" (size: u8, changes: List<(u8, Window?)>) {
  var queue = List<Window?>.filled(Int(size) + 1, none)
  var tree = SpanTree.new(queue.map(span_of))
  for (number, window) in changes {
    index = number % queue.size
    queue[index] = window
    tree.set(index, span_of(window))
    expect tree.is_in_time() == all_start(queue)
    expect SpanTree.new(queue.map(span_of)).is_in_time() == all_start(queue)
  }
}
