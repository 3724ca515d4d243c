// A full store refuses every change that adds data, and dealing and answering both do. So the
// server stops taking tests sooner than that, while it has room to run those that it took.
import runtime
import server/config
import ./names { TestName }
import ./policy { Policy }
import ./runs { Submission }
import ./state { State, TrialKey }
import ./trials { Label, Trial }

// Enough for the largest ADD, and then for a change that deals or takes back the largest batch.
const room_for_changes = 12 << 20

// What an answer adds to its test's row, if the runner has the longest name. A restart may bring
// one.
const room_per_answer = 104

// The store packs names up to about this size so tightly that their size hardly matters.
const short_name_size = 60

// Close to the limit, a change is stopped once it uses about 100 KB, even if it would free more.
const rows_per_tight_drop = 4

// The room that's kept for an unfinished test's name. It's copied as the test is dealt and
// answered, and the gaps that it leaves in the queue may be the wrong size for those copies.
//
// A new test's is also copied for its duration. On later nights that's in memory beside the queued
// test, so a new test is charged for the difference, or a suite might fit only once.
//
// The factors are from measurements, which the scripts in test/ and slow/ repeat.
pub fn room_for_name(key: TrialKey, trial: Trial) -> Size {
  excess = max(key.0.size + key.1.size - short_name_size, 0)
  if trial.has_history { 56 + excess / 2 } else { 90 + 2 * excess }
}

// Runs leave gaps in the memory, which count as used. A server that has had no run allows for them,
// so as to take no more than it will on later nights.
fn room_for_gaps(state: State) -> Int {
  if state.batches_dealt > 0 { return 0 }
  used = runtime.read(:memory_long_lived) else return 0  // There's no limit.
  used * 2 / 5
}

pub fn has_room_for_tests(state: State) -> Bool { has_room(state, name_factor: 1) }

// Whether unused durations should be forgotten before these tests are added. That leaves gaps,
// which count as used until later ADDs fill them. So for new tests it's done while there's still
// room.
pub fn is_short(state: State, submissions: [Submission]) -> Bool {
  is_early = state.has_leftovers and submissions.any(given => not state.durations.has(given.test))
  not has_room(state, name_factor: if is_early { 3 } else { 1 })
}

fn has_room(state: State, name_factor: Int) -> Bool {
  var for_answers = 0, for_names = 0
  for (name, run) in state.runs.all().to_list() {
    if run.phase is not :loading | :running { continue }
    for_answers += state.count_labeled(name, :unfinished) * room_per_answer
    for_names += state.trials.sum_by(it => it.label, (name, Label.unfinished.name))
  }

  // A memory that holds so many answers has room for changes between the 70% that this allows and
  // the 75% at which the store is full.
  config.has_memory_for_growth(
    max(room_for_changes, for_answers) + name_factor * for_names + room_for_gaps(state)
  )
}

// The policy for the next step of a drop, which has to fit however full the memory is.
pub fn policy_for_drop(policy: Policy) -> Policy {
  if config.has_memory_for_growth() { return policy }
  Policy { ..policy, rows_per_change: rows_per_tight_drop }
}

// Takes one step in forgetting the durations of the tests that are in no run. It starts after the
// test `last`, and returns the one for the next step to start after, or none at the end.
pub fn forget_some(edit state: State, policy: Policy, last: TestName?) -> TestName? {
  claim identical(state, State {
    ..old state,
    durations: state.durations,
    has_leftovers: state.has_leftovers,
  })

  if last is none { state.has_leftovers = false }
  run_names = state.runs.all().keys()
  tests = state.durations.all().after(last).limit(policy.rows_per_change).keys()
  for test in tests {
    if not run_names.any(run => state.trials.has((run, test))) { state.durations.remove(test) }
  }

  tests.last()
}
