// The settings that decide how work is dealt and runners are judged. README.md explains the flags
// that they come from.

pub type Count = Int where 1 <= it <= 1_000_000

pub data Policy {
  pool_size: Count,      // the number of runners that have a token
  batch_time: Duration,  // how long a batch should take
  lease: Duration,       // how long a runner may be silent and keep its batch
  test_time: Duration,   // how long a runner may send no result and keep its batch
  window: Count,         // how many of a runner's answers in a row make a window

  // A runner is set aside when its strikes in a window add up to this, where all but the first in a
  // folder count a half. It's doubted while its last window has this many unexpected answers.
  strikes: Count,

  // A long job is done in steps of this size. Other writers wait for each step, and it should fit
  // in the memory that's left when the store is full, even if the tests' names are long.
  rows_per_change: Count = 50,
}

// The expected duration of the next batch, in milliseconds. Near the end of a run batches shrink,
// so that no runner is left working through a long one while the others are idle.
pub fn Policy.batch_ms(self, queued_ms: Size) -> Int {
  min(@batch_time.ms(), queued_ms.ceil_div(@pool_size))
}
