// The stored data. state_rules.stet has the rules that every change to it has to follow.
part state_rules

import server/saved_state
import server/store
import ./lanes { Lane, QueueKey }
import ./memory
import ./names { Name, TestName }
import ./rejection { Rejection }
import ./trials { Answer, Build, Millis, Outcome, Repeats, Trial }

pub type Phase =
  | loading   // The team is adding tests.
  | running   // Tests are being dealt.
  | stopping  // It was stopped, and some answers have still to be withdrawn.
  | finished  // The report is final.
  | dropping  // Its tests are being deleted, and then the run will be.

// A run is one pass of a suite over one build of the browser. Runs are numbered as they're created.
pub data Run {
  number: Int,
  build: Name,
  previous_build: Name,
  phase: Phase = :loading,
  set_aside: List<Name> = [],

  // Set by a STOP, which may take the run straight to :finished. It's how the rules tell that from
  // a run that finishes too early. Runs that were stopped before it was added don't have it.
  was_stopped: Bool = false,

  // Each of its trials has a copy, since a trial's label and its place in the queue depend on it.
  repeats: Repeats = 0,
}

pub fn Run.is_open_to(self, runner: Name) -> Bool {
  @phase is :running and not @set_aside.has(runner)
}

pub spec fn Run.name_of(self, build: Build) -> Name {
  match build {
    :current => @build
    :previous => @previous_build
  }
}

pub data RunIndexes { active: store.Index<Int> }

pub RunIndexes is store.Indexes<Name, Run> {
  fn add_keys(edit self, _name: Name, run: Run) {
    if run.phase is :running | :stopping | :dropping { @active.add(run.number) }
  }
}

pub data Batch {
  id: Int,
  run: Name,
  heard_at: Moment,

  // When it was dealt, or last had a result. Batches that were saved before this was added don't
  // have it, so read it through `test_start`.
  progressed_at: Moment? = none,
}

// When the runner began the test that it's running.
pub fn Batch.test_start(self) -> Moment { @progressed_at else @heard_at }

// The batch with a new lease. If the clock has been set back past its test's start, that's new too.
pub fn Batch.renewed(self, now: Moment) -> Batch {
  Batch { ..self, heard_at: now, progressed_at: min(@test_start(), now) }
}

pub data Runner { batch: Batch? = none, answers_given: Size = 0 }

pub data RunnerIndexes {
  heard_at: store.Index<Moment>,
  test_start: store.Index<Moment>,
  run: store.Index<Name>,
}

pub RunnerIndexes is store.Indexes<Name, Runner> {
  fn add_keys(edit self, _name: Name, runner: Runner) {
    batch = runner.batch else return
    @heard_at.add(batch.heard_at)
    @test_start.add(batch.test_start())
    @run.add(batch.run)
  }
}

// The run's name and the test's.
pub type TrialKey = (Name, TestName)

pub data TrialIndexes {
  label: store.Index<(Name, Text)>,         // by run and label, with the bytes kept for names
  queue: store.Index<QueueKey>,             // by run and lane, with the longest first
  queued_ms: store.Index<Name>,             // for the total of each run's queued estimates
  held: store.Index<(Name, Int, Int)>,      // by run, batch and position
  answered_by: store.Index<(Name, Name)>,   // by run and runner
  strikes: store.Index<(Name, Name, Int)>,  // by run, runner and the answer's number
}

pub TrialIndexes is store.Indexes<TrialKey, Trial> {
  fn add_keys(edit self, key: TrialKey, trial: Trial) {
    (run, _) = key
    @label.add_amount((run, trial.label().name), memory.room_for_name(key, trial))
    if trial.hold is some(hold) { @held.add((run, hold.place.batch, hold.place.position)) }
    if trial.is_queued() {
      @queue.add(Lane.of(trial).queue_key(run, trial.estimate))
      @queued_ms.add_amount(run, trial.estimate)
    }

    add_runners(edit @answered_by, run, trial.answers)
    if trial.strike() is some(answer) { @strikes.add((run, answer.runner, answer.number)) }
  }
}

// With this loop in `add_keys` itself, a proof couldn't tell which rows a walk finds.
fn add_runners(edit index: store.Index<(Name, Name)>, run: Name, answers: [Answer]) {
  claim every key: (Name, Name) {
    index.has(key)
      == ((old index).has(key) or (key.0 == run and answers.any(answer => answer.runner == key.1)))
  }

  for answer in answers { index.add((run, answer.runner)) }
}

// How many answers a runner has given on a run's current build, and how many were unexpected.
pub data Tally { answers: Size = 0, surprises: Size = 0 }

// A strike's folder, and the number of the strike that it's linked to. See standing/strikes.stet.
pub data StrikeLink { folder: Text, earlier: Int? }

// Each is by run and runner, and ends with a strike's number.
pub data StrikeLinkIndexes {
  folder: store.Index<(Name, Name, Text, Int)>,
  earlier_end: store.Index<(Name, Name, Int)>,
  later_end: store.Index<(Name, Name, Int)>,
}

pub StrikeLinkIndexes is store.Indexes<(Name, Name, Int), StrikeLink> {
  fn add_keys(edit self, key: (Name, Name, Int), link: StrikeLink) {
    (run, runner, number) = key
    @folder.add((run, runner, link.folder, number))
    @earlier_end.add((run, runner, link.earlier else return))
    @later_end.add(key)
  }
}

pub type State {
  pub runs_created: Int = 0,
  pub batches_dealt: Int = 0,
  pub runs: store.Table<Name, Run, store.InMemory, RunIndexes> = store.Table(),
  pub runners: store.Table<Name, Runner, store.InMemory, RunnerIndexes> = store.Table(),
  pub trials: store.Table<TrialKey, Trial, store.InMemory, TrialIndexes> = store.Table(),

  // How long each test took when it was last finished, in any run.
  pub durations: store.Table<TestName, Millis> = store.Table(),

  // Whether a run has been dropped since the durations of tests in no run were last forgotten.
  pub has_leftovers: Bool = false,

  // By run and runner. These are kept apart from the trials, since discarded answers still count.
  pub tallies: store.Table<(Name, Name), Tally> = store.Table(),

  // Which of a tally's answers was its nth surprise, for the latest of those. Both count from 0.
  pub surprises: store.Table<(Name, Name, Int), Size> = store.Table(),

  // By run and runner, for those that have left a test unanswered since their last result there.
  pub unsteady: store.Table<(Name, Name), ()> = store.Table(),

  // By run, runner and the number of the answer that earned the strike.
  pub strike_links: store.Table<(Name, Name, Int), StrikeLink, store.InMemory, StrikeLinkIndexes> =
    store.Table(),

  // Each runner's last FETCH. It isn't saved, so that asking for work in vain writes nothing.
  pub fetched_at: store.Table<Name, MonotonicTime, store.Unsaved> = store.Table(),
}

pub State is store.Tables

pub const database = saved_state.Database<State>.new()

pub fn State.new() -> State { State {} }

pub fn State.run(self, name: Name) -> Run { @runs.get(name) else fail Rejection.missing }

pub fn State.phase_of(self, run: Name) -> Phase? { @runs.get(run)?.phase }

pub fn State.update_run(edit self, name: Name, make_edit: fn(edit Run)) {
  if not @runs.update(name, run => make_edit(edit run)) { panic("the run exists") }
}

// Finds a runner that's set aside in this run, and still has answers in it.
pub fn State.runner_to_withdraw(self, name: Name) -> Name? {
  claim (result is none) == @is_clean(name)
  claim if result is some(runner) { @has_set_aside(name, runner) }

  for runner in (try @runs.get(name)).set_aside {
    if @has_answers_from(name, runner) { return runner }
  }

  none
}

pub fn State.has_answers_from(self, run: Name, runner: Name) -> Bool {
  claim result == any key: TrialKey {
    key.0 == run
      and @trials.row(key) is some(trial)
      and trial.answers.any(answer => answer.runner == runner)
  }

  @trials.count_by(it => it.answered_by, (run, runner)) > 0
}

pub fn State.has_set_aside(self, run: Name, runner: Name) -> Bool {
  @runs.get(run) is some(row) and row.set_aside.has(runner)
}

// Whether none of the run's tests has an answer from a runner that it has set aside.
pub spec fn State.is_clean(self, run: Name) -> Bool {
  every key: TrialKey {
    if key.0 == run and @trials.row(key) is some(trial) {
      every answer in trial.answers { not @has_set_aside(run, answer.runner) }
    }
  }
}

pub fn State.count_labeled(self, run: Name, label: trials.Label) -> Int {
  claim (result == 0) == every key: TrialKey { key.0 != run or @trials.row(key)?.label() != label }

  @trials.count_by(it => it.label, (run, label.name))
}

// The total of `memory.room_for_name` for the run's unfinished tests. The label index adds it up,
// since an index of its own would take more memory for every test.
pub fn State.bytes_for_unfinished_names(self, run: Name) -> Int {
  @trials.sum_by(it => it.label, (run, trials.Label.unfinished.name))
}

// A runner has no row until it's first dealt a batch.
fn State.runner(self, name: Name) -> Runner { @runners.get(name) else Runner {} }

pub fn State.batch_of(self, runner: Name) -> Batch? { @runner(runner).batch }

// Whether any runner has a batch of this run.
pub fn State.has_batches(self, run: Name) -> Bool {
  claim result == any runner: Name { @batch_of(runner)?.run == run }

  @runners.count_by(it => it.run, run) > 0
}

// Whether the run has any record of its runners' doubts, unsteadiness or strikes' links.
pub fn State.has_standings(self, run: Name) -> Bool {
  @tallies.count_under(run) > 0
    or @surprises.count_under(run) > 0
    or @unsteady.count_under(run) > 0
    or @strike_links.count_under(run) > 0
}

// Every runner that may be active. Some may be listed twice.
pub fn State.known_runners(self) -> List<Name> { @runners.all().keys() + @fetched_at.all().keys() }

pub fn State.set_batch(edit self, runner: Name, batch: Batch?) {
  claim every name: Name {
    @batch_of(name) == if name == runner { batch } else { (old self).batch_of(name) }
  }

  claim identical(self, State { ..old self, runners: @runners })

  @runners.put(runner, Runner { ..@runner(runner), batch })
}

// Returns the number of the runner's next answer, and counts that answer.
fn State.count_answer(edit self, name: Name) -> Size {
  runner = @runner(name)
  @runners.put(name, Runner { ..runner, answers_given: runner.answers_given + 1 })
  runner.answers_given
}

// Saves the outcome as the answer of the runner that holds the test.
pub fn State.save_answer(edit self, key: TrialKey, outcome: Outcome, duration: Millis) {
  hold = @trial(key).hold else panic("a test that's answered is held")
  number = @count_answer(hold.runner)
  @update_trial(key, held => held.answer(number, outcome, duration))
  if @trial(key).measured_duration() is some(measured) { @durations.put(key.1, measured) }
}

pub fn State.trial(self, key: TrialKey) -> Trial { @trials.get(key) else panic("the trial exists") }

pub fn State.update_trial(edit self, key: TrialKey, make_edit: fn(edit Trial)) {
  if not @trials.update(key, trial => make_edit(edit trial)) { panic("the trial exists") }
}
