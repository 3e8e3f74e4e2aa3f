// Items that run together, each padded to the length of the longest.

import ./time_table { TimeTable }

// The value is the caller's own, and is handed back with the item.
pub data Item<T: Owned> { value: T, length: Size, deadline: MonotonicTime }

pub type Percent = Int where 0 <= it <= 100

// How late a batch's start may be. A plan leaves this much spare time before each.
pub type Margin = Duration where it >= 0s

// What a batch asks of a worker.
pub data Job { duration: Duration, deadline: MonotonicTime }

pub type Batch<T: Owned> {
  pub readonly items: List<Item<T>>,
  pub readonly padded_length: Size,
  total_length: i128,
  pub readonly job: Job,
}
  claim is_padded_to(@items, @padded_length)
  claim @total_length == @items.sum(item => item.length)
  claim every item in @items { @job.deadline <= item.deadline }
  claim any item in @items { @job.deadline == item.deadline }
  claim @job.duration > 0s

// Says for each of a batch's items whether it leaves. The job is that of the rest, if there are
// any.
pub data Cut { leaving: List<Bool>, job: Job? }

pub spec fn copies<T: Owned>(items: [Item<T>], item: Item<T>) -> Int {
  items.count(each => identical(each, item))
}

pub spec fn is_padded_to<T: Owned>(items: [Item<T>], length: Int) -> Bool {
  (every item in items { item.length <= length }) and any item in items { item.length == length }
}

pub spec fn pads_within<T: Owned>(items: [Item<T>], length: Int, percent: Int) -> Bool {
  (items.size * length - items.sum(item => item.length)) * 100 <= items.size * length * percent
}

// The items that have this mark, in their order.
pub spec fn marked<T: Owned>(items: [Item<T>], marks: [Bool], mark: Bool) -> [Item<T>] {
  claim result.size <= items.size
  claim every item in result {
    any at, each in items { marks.get(at) == mark and identical(each, item) }
  }

  claim every at, each in items { marks.get(at) != mark or copies(result, each) > 0 }

  last = items.last() else return []
  earlier = marked(items[..items.size - 1], marks, mark)
  if marks.get(items.size - 1) == mark { earlier + [last] } else { earlier }
}

// Says whether the items that stay would keep to the table and the padding limit, with this job.
pub spec fn Batch.is_cut(self, cut: Cut, times: TimeTable, max_padding: Percent) -> Bool {
  rest = marked(@items, cut.leaving, false)
  cut.leaving.size == @items.size
    and if cut.job is some(job) {
      is_due_at(rest, job.deadline) and job.duration > 0s and any length: Size {
        is_padded_to(rest, length)
          and times.time(rest.size, length) == job.duration
          and pads_within(rest, length, max_padding)
      }
    } else {
      rest.is_empty()
    }
}

pub spec fn is_due_at<T: Owned>(items: [Item<T>], deadline: MonotonicTime) -> Bool {
  (every item in items { deadline <= item.deadline })
    and any item in items { deadline == item.deadline }
}

// Says whether the batch has the table's time, and no more padding than is allowed.
pub spec fn Batch.obeys(self, times: TimeTable, max_padding: Percent) -> Bool {
  times.time(@items.size, @padded_length) == @job.duration
    and pads_within(@items, @padded_length, max_padding)
}

// Says whether the batch would keep to the table and the padding limit with one more item.
pub spec fn Batch.can_hold(self, item: Item<T>, times: TimeTable, max_padding: Percent) -> Bool {
  length = max(@padded_length, item.length)
  times.time(@items.size + 1, length) is not none
    and pads_within(@items + [item], length, max_padding)
}

// Returns the job of running an item by itself, or none if it's longer than the table goes.
pub fn job_alone<T: Owned>(item: Item<T>, times: TimeTable) -> Job? {
  Job { duration: try times.time(1, item.length), deadline: item.deadline }
}

// The job has to come from `job_alone`.
pub fn Batch.new(take item: Item<T>, job: Job) -> Batch<T> {
  proved require job.duration > 0s, job.deadline == item.deadline

  Batch { padded_length: item.length, total_length: item.length, items: [item], job }
}

// Returns how much more padding the batch would have with an item of this length.
pub fn Batch.added_padding(self, length: Size) -> i128 {
  claim result
    == (@items.size + 1) * max(@padded_length, length) - length - @items.size * @padded_length

  if length <= @padded_length { return @padded_length - length }
  i128(length - @padded_length) * @items.size
}

// Returns the batch's job with one more item, or none if the table has no time for such a batch or
// too much of it would be padding.
pub fn Batch.job_with(self, item: Item<T>, times: TimeTable, max_padding: Percent) -> Job? {
  claim never panics
  claim (result is not none) == @can_hold(item, times, max_padding)
  claim if result is some(job) {
    times.time(@items.size + 1, max(@padded_length, item.length)) == job.duration
      and job.deadline == min(@job.deadline, item.deadline)
  }

  prove 0 <= @total_length <= @items.size * @padded_length
  size = @items.size + 1
  padded_length = max(@padded_length, item.length)
  if pads_too_much(size, padded_length, @total_length + item.length, max_padding) { return none }

  Job { duration: try times.time(size, padded_length), deadline: min(@job.deadline, item.deadline) }
}

fn pads_too_much(size: Int, padded_length: Size, total_length: i128, max_padding: Percent) -> Bool {
  area = i128(size) * padded_length
  (area - total_length) * 100 > area * max_padding
}

// The job has to come from `job_with`.
pub fn Batch.add(edit self, take item: Item<T>, job: Job) {
  proved require job.duration > 0s, job.deadline == min(@job.deadline, item.deadline)

  @padded_length = max(@padded_length, item.length)
  @total_length += item.length
  @job = job
  @items.push(item)
}

pub fn Batch.uncut(self) -> Cut { Cut { leaving: List.filled(@items.size, false), job: @job } }

pub proof fn uncut_keeps_all<T: Owned>(items: [Item<T>], leaving: [Bool]) {
  require leaving.size >= items.size, not leaving.has(true)
  claim identical(marked(items, leaving, false), items) and marked(items, leaving, true).is_empty()
}

// Returns the cut that takes these items out, or none if the rest couldn't be a batch. Fewer items
// can have a larger share of padding, and their row of the table may stop early.
pub fn Batch.cut(self, take leaving: List<Bool>, times: TimeTable, max_padding: Percent) -> Cut? {
  proved require leaving.size == @items.size
  claim if result is some(cut) {
    cut.leaving == old leaving and @is_cut(cut, times, max_padding)
  }

  claim every cut: Cut {
    if cut.leaving == old leaving and @is_cut(cut, times, max_padding) { result == cut }
  }

  var size = 0, padded_length: Size = 0, total_length: i128 = 0
  var deadline = MonotonicTime.distant_future()
  for at, item in @items {
    spec rest = marked(@items[..at], leaving, false)

    invariant size == rest.size and total_length == rest.sum(each => each.length)
    invariant if size == 0 {
      padded_length == 0 and deadline == MonotonicTime.distant_future()
    } else {
      is_padded_to(rest, padded_length) and is_due_at(rest, deadline)
    }

    if leaving[at] { continue }
    size += 1
    padded_length = max(padded_length, item.length)
    total_length += item.length
    deadline = min(deadline, item.deadline)
  }

  if size == 0 { return Cut { leaving, job: none } }
  if pads_too_much(size, padded_length, total_length, max_padding) { return none }

  Cut { leaving, job: Job { duration: try times.time(size, padded_length), deadline } }
}

// Returns the deadline that the rest would have if their most urgent item left too.
pub fn Batch.second_deadline(self, leaving: [Bool]) -> MonotonicTime {
  proved require leaving.size == @items.size

  var first = MonotonicTime.distant_future(), second = MonotonicTime.distant_future()
  for at, item in @items {
    if leaving[at] { continue }
    second = min(second, max(first, item.deadline))
    first = min(first, item.deadline)
  }

  second
}

// Returns the items that leave, and the batch of the rest.
pub fn Batch.split(
  take self,
  cut: Cut,
  times: ProofOnly<TimeTable>,
  max_padding: ProofOnly<Percent>,
) -> (List<Item<T>>, Batch<T>?) {
  proved require @is_cut(cut, times, max_padding), @obeys(times, max_padding)
  claim if result.1 is some(rest) { rest.obeys(times, max_padding) }
  claim identical(result.0, marked(old @items, cut.leaving, true))
  claim result.1?.job == cut.job
  claim if result.1 is some(rest) {
    identical(rest.items, marked(old @items, cut.leaving, false))
  }

  claim every item: Item<T> {
    copies(old @items, item)
      == copies(result.0, item) + copies(marked(old @items, cut.leaving, false), item)
  }

  if not cut.leaving.has(true) {
    proof uncut_keeps_all(@items, cut.leaving)
    return ([], self)
  }

  spec all = @items
  var gone = List<Item<T>>(), items = List<Item<T>>()
  var padded_length: Size = 0, total_length: i128 = 0
  for at, item in take @into_items() {
    invariant identical(items, marked(all[..at], cut.leaving, false))
    invariant 0 <= total_length <= items.size * padded_length
    invariant if items.is_empty() { padded_length == 0 } else { is_padded_to(items, padded_length) }
    invariant every other: Item<T> {
      copies(all[..at], other) == copies(gone, other) + copies(items, other)
    }

    if cut.leaving[at] {
      gone.push(item)
    } else {
      padded_length = max(padded_length, item.length)
      total_length += item.length
      items.push(item)
    }
  }

  job = cut.job else return (gone, none)
  (gone, Batch { items, padded_length, total_length, job })
}

pub fn Batch.into_items(take self) -> List<Item<T>> { @items }
