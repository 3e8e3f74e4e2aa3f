// What's known about a real worker, from the batches that it was given.

pub data Status {
  // The worker counts as busy until then.
  free_at: MonotonicTime = MonotonicTime.distant_past(),
}
