// The settings that decide how work is dealt and runners are judged. README.md explains the flags
// that they come from.

pub type Count = Int where 1 <= it <= 1_000_000

pub data Policy {
  pool_size: Count,  // the number of runners that have a token
  batch_time: Duration,
  lease: Duration,                 // how long a runner may be silent and keep its batch
  strikes: Count,                  // A runner is set aside for this many strikes
  window: Count,                   // within this many of its answers in a row.
  rows_per_change: Count = 1_000,  // Longer jobs are done in steps, since writers wait for each.
}

// The expected duration of the next batch, in milliseconds. Near the end of a run batches shrink,
// so that no runner is left working through a long one while the others are idle.
pub fn Policy.batch_ms(self, queued_ms: Size) -> Int {
  min(@batch_time.ms(), queued_ms.ceil_div(@pool_size))
}

// Takes the numbers of the answers that earned one runner a strike, in rising order.
pub fn Policy.is_suspect(self, numbers: [Size]) -> Bool {
  for first in 0..numbers.size - @strikes + 1 {
    if numbers[first + @strikes - 1] - numbers[first] < @window { return true }
  }

  false
}
