// A full store refuses every change that adds data, and dealing and answering both do. So the
// server stops taking tests sooner than that, while it has room to run those that it took.
import server/config
import ./state { State }

// Enough for the largest ADD, and then for a change that deals or takes back the largest batch.
const room_for_changes = 12 << 20

// About twice what a test grows by with one answer, which leaves some for those that need three.
const room_per_test = 64

pub fn has_room_for_tests(state: State) -> Bool {
  var waiting = 0
  for (name, run) in state.runs.all().to_list() {
    if run.phase is :loading | :running { waiting += state.count_labeled(name, :unfinished) }
  }

  config.has_memory_for_growth(room_for_changes + waiting * room_per_test)
}
