// The settings that decide how work is dealt and runners are judged. README.md explains the flags
// that they come from.

pub type Count = Int where 1 <= it <= 1_000_000

pub data Policy {
  pool_size: Count,      // the number of runners that have a token
  batch_time: Duration,  // how long a batch should take
  lease: Duration,       // how long a runner may be silent and keep its batch
  test_time: Duration,   // how long a runner may send no result and keep its batch
  strikes: Count,        // how many strikes within a window set a runner aside
  window: Count,         // how many of a runner's answers in a row make a window

  // A long job is done in steps of this size. Other writers wait for each step, and it should fit
  // in the memory that's left when the store is full, even if the tests' names are long.
  rows_per_change: Count = 50,
}

// The expected duration of the next batch, in milliseconds. Near the end of a run batches shrink,
// so that no runner is left working through a long one while the others are idle.
pub fn Policy.batch_ms(self, queued_ms: Size) -> Int {
  min(@batch_time.ms(), queued_ms.ceil_div(@pool_size))
}

// The number of the answer that earned a strike, and its test's folder.
pub data Strike { number: Size, folder: Text }

// Whether some window has enough of one runner's strikes, which are given in rising order. They're
// added up in halves: one for each strike, and one more for each folder.
pub fn Policy.is_suspect(self, strikes: [Strike]) -> Bool {
  var in_folder = Map<Text, Int>(), first = 0
  for last, strike in strikes {
    in_folder.increment(strike.folder)
    while strike.number - strikes[first].number >= @window {
      folder = strikes[first].folder
      edit count = in_folder.get(folder) else panic("each strike in the window is counted")
      count -= 1
      if count == 0 { _ = in_folder.swap_remove(folder) }
      first += 1
    }

    if last - first + 1 + in_folder.size >= 2 * @strikes { return true }
  }

  false
}
