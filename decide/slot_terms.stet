// The terms that the claims about slots are written in. None of this is compiled.

part of batcher

spec fn Batcher.can_take(self, job: Job, now: MonotonicTime) -> Bool {
  any each in @workers { each.can_take(job, now) }
}

spec fn gains_batch<T: Owned>(before: [Worker<T>], items: [Item<T>], after: [Worker<T>]) -> Bool {
  any number, each in after {
    any position, gained in each.batches() {
      identical(gained.items, items) and lacks_batch(before, after, number, position)
    }
  }
}

// Says whether `fewer` has all the batches of `more` but this one.
spec fn lacks_batch<T: Owned>(
  fewer: [Worker<T>],
  more: [Worker<T>],
  number: Int,
  position: Int,
) -> Bool {
  fewer.size == more.size
    and 0 <= number < more.size
    and 0 <= position < more[number].plan.size
    and identical(fewer[number].batches(), more[number].batches().without(position))
    and every other, each in more { other == number or identical(fewer[other], each) }
}
