// The settings that decide how work is dealt. README.md explains the flags that they come from.

pub type PoolSize = Int where it >= 1

pub data Policy {
  pool_size: PoolSize,  // the number of runners that have a token
  batch_time: Duration,
  lease: Duration,  // how long a runner may be silent and keep its batch
}

// The expected duration of the next batch, in milliseconds. Near the end of a run batches shrink,
// so that no runner is left working through a long one while the others are idle.
pub fn Policy.batch_ms(self, queued_ms: Size) -> Int {
  min(@batch_time.ms(), queued_ms.ceil_div(@pool_size))
}
