// A full store refuses every change that adds data, and dealing and answering both do. So the
// server stops taking tests sooner than that, while it has room to run those that it took.
import runtime
import tasks
import server/config
import ./changes { change, make_room }
import ./names { Name, TestName }
import ./policy { Policy }
import ./rejection { Rejection }
import ./runs { Submission }
import ./state { database, State, TrialKey }
import ./trials { Trial }

// Carries out an ADD, and returns how many tests its run then has. One that only repeats tests
// needs no room.
pub fn add_if_room(run: Name, submissions: [Submission], policy: Policy) -> Int {
  may_grow = find_room(submissions, policy)
  change((state, _) => {
    size_before = state.trials.size()
    run_size = runs.add(edit state, run, submissions)
    if not may_grow and state.trials.size() > size_before { fail Rejection.down }
    run_size
  })
}

// Returns whether there's room for new tests, after freeing what it has to.
fn find_room(submissions: [Submission], policy: Policy) -> Bool {
  if not should_forget_durations(database.state(), submissions) { return true }

  // A run that has just been dropped may have made room enough.
  if database.state().has_leftovers {
    _ = wait_for_room()
    if not should_forget_durations(database.state(), submissions) { return true }
  }

  forget_unused_durations(policy)
  wait_for_room()
}

// Memory that's been freed still counts as used for a second or so.
fn wait_for_room() -> Bool {
  deadline = Clock.monotonic() + 2s
  while not config.has_memory_for_growth(bytes_to_keep_free(database.state())) {
    if Clock.monotonic() > deadline or tasks.sleep(100ms) is not :woke { return false }
  }

  true
}

// ## The room that's kept, in bytes

// Enough for the largest ADD, and then for a change that deals or takes back the largest batch.
const room_for_changes = 12 << 20

// What an answer adds to its test's row, if the runner has the longest name. A restart may bring
// one.
const room_per_answer = 104

// The store packs names up to about this size so tightly that their size hardly matters.
const short_name_size = 60

// What the tests that have been taken need in order to finish.
fn bytes_to_keep_free(state: State, name_factor: Int = 1) -> Int {
  var for_answers = 0, for_names = 0
  for (name, run) in state.runs.all().to_list() {
    if run.phase is not :loading | :running { continue }
    for_answers += state.count_labeled(name, :unfinished) * room_per_answer
    for_names += state.bytes_for_unfinished_names(name)
  }

  // A memory that holds so many answers has room for changes between the 70% that
  // `has_memory_for_growth` allows and the 75% at which the store is full.
  max(room_for_changes, for_answers) + name_factor * for_names + room_for_gaps(state)
}

// The room that's kept for an unfinished test's name. It's copied as the test is dealt and
// answered, and the gaps that it leaves in the queue may be the wrong size for those copies.
//
// A new test's is also copied for its duration. On later nights that's in memory beside the queued
// test, so a new test is charged for the difference, or a suite might fit only once.
//
// The factors are from measurements, which the scripts in test/ and slow/ repeat.
pub fn room_for_name(key: TrialKey, trial: Trial) -> Size {
  excess = max(key.0.size + key.1.size - short_name_size, 0)
  if trial.has_history { 56 + excess / 2 } else { 90 + 2 * excess }
}

// Runs leave gaps in the memory, which count as used, so a suite takes up more on later nights than
// on its first. A server that has had no run allows for them, so as to take no more than it will
// then. The gaps grow with the data, so it allows a share of that. Two fifths is a margin that was
// chosen by measuring, for nine tenths of what a fresh server takes to fit every night.
fn room_for_gaps(state: State) -> Int {
  if state.batches_dealt > 0 { return 0 }
  used = runtime.read(:memory_long_lived) else return 0  // There's no limit.
  used * 2 / 5
}

// ## Forgetting durations
//
// Durations outlive their runs, so they would fill the memory as tests are renamed or removed. They
// only help to balance batches, so they give way to new tests.

// Forgetting leaves gaps, which count as used until later ADDs fill them, so it may be too late
// once the room has run out. Counting the names' room three times brings it on while enough of a
// large suite is still to come. Like the two fifths, 3 is a margin, and isn't derived from
// anything.
const early_name_factor = 3

// It's true whenever the room has run out, and sooner for tests with new names after a drop.
fn should_forget_durations(state: State, submissions: [Submission]) -> Bool {
  is_early = state.has_leftovers and submissions.any(given => not state.durations.has(given.test))
  name_factor = if is_early { early_name_factor } else { 1 }
  not config.has_memory_for_growth(bytes_to_keep_free(state, name_factor))
}

fn forget_unused_durations(policy: Policy) {
  Log.line("memory is short, so the durations of tests that are in no run are being forgotten")
  var last_seen: TestName? = none
  loop {
    last_seen = make_room(state => forget_some(edit state, policy, last_seen)) else break
  }
}

// Takes one step in forgetting the durations of the tests that are in no run. It starts after the
// test `last`, and returns the one for the next step to start after, or none at the end.
pub fn forget_some(edit state: State, policy: Policy, last: TestName?) -> TestName? {
  claim identical(state, State {
    ..old state,
    durations: state.durations,
    has_leftovers: state.has_leftovers,
  })

  if last is none { state.has_leftovers = false }
  run_names = state.runs.all().keys()
  tests = state.durations.all().after(last).limit(policy.rows_per_change).keys()
  for test in tests {
    if not run_names.any(run => state.trials.has((run, test))) { state.durations.remove(test) }
  }

  tests.last()
}

// ## Dropping a run

// Close to the limit, a change is stopped once it uses about 100 KB, even if it would free more.
const rows_per_tight_drop = 4

// The policy for the next step of a drop, which has to fit however full the memory is.
pub fn policy_for_drop(policy: Policy) -> Policy {
  if config.has_memory_for_growth() { return policy }
  Policy { ..policy, rows_per_change: rows_per_tight_drop }
}
