// A full store refuses every change that adds data, and dealing and answering both do. So the
// server stops taking tests sooner than that, while it has room to run those that it took.
import server/config
import ./names { TestName }
import ./policy { Policy }
import ./state { State }

// Enough for the largest ADD, and then for a change that deals or takes back the largest batch.
const room_for_changes = 12 << 20

// About twice what a test grows by with one answer, which leaves some for those that need three.
const room_per_test = 64

// Close to the limit, a change is stopped once it uses about 100 KB, even if it would free more.
const rows_per_tight_drop = 4

pub fn has_room_for_tests(state: State) -> Bool {
  var waiting = 0
  for (name, run) in state.runs.all().to_list() {
    if run.phase is :loading | :running { waiting += state.count_labeled(name, :unfinished) }
  }

  config.has_memory_for_growth(room_for_changes + waiting * room_per_test)
}

// The policy for the next step of a drop, which has to fit however full the memory is.
pub fn policy_for_drop(policy: Policy) -> Policy {
  if config.has_memory_for_growth() { return policy }
  Policy { ..policy, rows_per_change: rows_per_tight_drop }
}

// Takes one step in forgetting the durations of the tests that are in no run. It starts after the
// test `last`, and returns the one for the next step to start after, or none at the end.
pub fn forget_some(edit state: State, policy: Policy, last: TestName?) -> TestName? {
  claim identical(state, State { ..old state, durations: state.durations })

  runs = state.runs.all().keys()
  tests = state.durations.all().after(last).limit(policy.rows_per_change).keys()
  for test in tests {
    if not runs.any(run => state.trials.has((run, test))) { state.durations.remove(test) }
  }

  tests.last()
}
