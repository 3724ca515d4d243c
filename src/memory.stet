// A full store refuses every change that adds data, and dealing and answering both do. So the
// server stops taking tests sooner than that, while it has room to run those that it took.
import server/config
import ./names { TestName }
import ./policy { Policy }
import ./state { State, TrialKey }
import ./trials { Label }

// Enough for the largest ADD, and then for a change that deals or takes back the largest batch.
const room_for_changes = 12 << 20

// What an answer adds to its test's row, if the runner has the longest name. A restart may bring
// one.
const room_per_answer = 104

// Close to the limit, a change is stopped once it uses about 100 KB, even if it would free more.
const rows_per_tight_drop = 4

// The room that's kept for an unfinished test's name. It's copied as the test is dealt, answered
// and timed, and the gaps that it leaves in the queue may be the wrong size for those copies. The
// factor is from measurements, which test/any_names.stet and slow/largest_runs.stet repeat.
pub fn room_for_name(key: TrialKey) -> Size { 2 * (key.0.size + key.1.size) }

pub fn has_room_for_tests(state: State) -> Bool {
  var for_answers = 0, for_names = 0
  for (name, run) in state.runs.all().to_list() {
    if run.phase is not :loading | :running { continue }
    for_answers += state.count_labeled(name, :unfinished) * room_per_answer
    for_names += state.trials.sum_by(it => it.label, (name, Label.unfinished.name))
  }

  // A memory that holds so many answers has room for changes between the 70% that this allows and
  // the 75% at which the store is full.
  config.has_memory_for_growth(max(room_for_changes, for_answers) + for_names)
}

// The policy for the next step of a drop, which has to fit however full the memory is.
pub fn policy_for_drop(policy: Policy) -> Policy {
  if config.has_memory_for_growth() { return policy }
  Policy { ..policy, rows_per_change: rows_per_tight_drop }
}

// Takes one step in forgetting the durations of the tests that are in no run. It starts after the
// test `last`, and returns the one for the next step to start after, or none at the end.
pub fn forget_some(edit state: State, policy: Policy, last: TestName?) -> TestName? {
  claim identical(state, State { ..old state, durations: state.durations })

  runs = state.runs.all().keys()
  tests = state.durations.all().after(last).limit(policy.rows_per_change).keys()
  for test in tests {
    if not runs.any(run => state.trials.has((run, test))) { state.durations.remove(test) }
  }

  tests.last()
}
