// Plays whole runs with a pool of runners that lie, repeat themselves and vanish. The report is
// then checked against a diary of what the runners were told and what they said.
import random
import server/saved_state
import ./dealing { Deal }
import ./helpers { test_name }
import ./losses
import ./names { Name, TestName }
import ./policy { Policy }
import ./rejection { Rejection }
import ./report
import ./runs { Submission }
import ./state { State }
import ./suspects
import ./trials { Label, Outcome, Repeats, Trial }

const unruly: List<Name> = ["ann", "bo", "cy", "di"]
const finishers: List<Name> = ["eve", "flo"]
const outcomes: List<Outcome> = [:pass, :pass, :fail, :crash]
const suite_size = 24

const touchy = Policy {
  pool_size: 4,
  batch_time: 1m,
  lease: 5m,
  test_time: 30m,
  strikes: 2,
  window: 12,
  rows_per_change: 1,
}

// An answer that the server accepted, as in ("t1", "b2", "ann:fail").
type Said = (Text, Text, Text)

type Pool {
  state: State,
  repeats: Repeats,
  deals: List<(Name, Deal)> = [],  // all of them, including those that have ended
  // the batch that each test was last dealt in, until answered
  holders: Map<TestName, Int> = Map(),
  diary: Set<Said> = Set(),
  named: List<Name> = [],    // the runners whose ASIDE was confirmed
  careful: List<Name> = [],  // the runners that mostly get the expected outcome
  elapsed: Duration = 0s,
  last_fetches: Map<Name, Duration> = Map(),
  unsteady: Set<Name> = Set(),
  // whether each answer that a runner gave on the current build was unexpected, but for repeats
  surprises: Map<Name, List<Bool>> = Map(),
}

fn expected_of(number: Int) -> Outcome {
  if number % 4 == 0 { :fail } else { :pass }
}

fn Pool.new(repeats: Repeats) -> Pool {
  var state = State()
  runs.create(edit state, "nightly", "b2", "b1", repeats)
  suite = List.filled_by(suite_size, i => {
    Submission { test: test_name("t{i}"), expected: expected_of(i) }
  })

  _ = runs.add(edit state, "nightly", suite)
  runs.start(edit state, "nightly")
  Pool { state, repeats }
}

fn Pool.is_doubted(self, runner: Name) -> Bool {
  answers = @surprises.get(runner) else return false
  answers.last_items(touchy.window).count(is_surprise => is_surprise) >= touchy.strikes
}

fn Pool.is_active(self, runner: Name) -> Bool {
  @state.batch_of(runner) is not none
    or (@last_fetches.get(runner) is some(fetched) and @elapsed - fetched <= touchy.lease)
}

fn Pool.could_take(self, runner: Name, trial: Trial) -> Bool {
  @state.run("nightly").is_open_to(runner) and trial.may_go_to(runner)
}

fn Pool.may_be_dealt(self, runner: Name, trial: Trial) -> Bool {
  has_steady_taker = (unruly + finishers).any(other => {
    @is_active(other) and not @unsteady.has(other) and @is_eligible(other, trial)
  })

  @is_eligible(runner, trial)
    and not (trial.losses >= 2 and @unsteady.has(runner) and has_steady_taker)
}

// The rules mustn't leave the active runners waiting for each other.
fn Pool.check_for_stall(self) {
  active = (unruly + finishers).filter(runner => @is_active(runner))
  for trial in @state.trials.all().values() {
    expect active.any(runner => @may_be_dealt(runner, trial))
      == active.any(runner => @could_take(runner, trial))
  }
}

// Whether the rules on checks, doubt and repeats let the runner take the test.
fn Pool.is_eligible(self, runner: Name, trial: Trial) -> Bool {
  if trial.answers[..] is [_, second, _, ..] {
    is_kept = @is_active(second.runner) and not @state.has_set_aside("nightly", second.runner)
    return @could_take(runner, trial) and (runner == second.runner or not is_kept)
  }

  has_better_taker = (unruly + finishers).any(other => {
    @could_take(other, trial)
      and @is_active(other)
      and not @is_doubted(other)
      and not @unsteady.has(other)
  })

  is_check = not trial.answers.is_empty()
  @could_take(runner, trial) and not (is_check and @is_doubted(runner) and has_better_taker)
}

fn Pool.is_repeat(self, test: TestName) -> Bool {
  @state.trial(("nightly", test)).answers.size >= 3
}

fn Pool.write_down(
  edit self,
  runner: Name,
  deal: Deal,
  test: TestName,
  outcome: Outcome,
  is_repeat: Bool,
) {
  expect @holders.swap_remove(test) == deal.batch
  @diary.add((test, deal.build, "{runner}:{outcome.name}"))
  is_surprise = outcome != @expected(test)
  if deal.build == "b2" and not is_repeat { @surprises.get_or_insert(runner, []).push(is_surprise) }
}

// The runner is about to lose its batch. That makes it unsteady if a test is unanswered, and
// answers one that was lost twice before.
fn Pool.foresee_loss(edit self, runner: Name) {
  (_, deal) = copy (@deals.last_where(((owner, _)) => owner == runner) else return)
  if deal.tests.any(test => @state.trial(("nightly", test)).hold?.place.batch == deal.batch) {
    @unsteady.add(runner)
  }

  trial = @state.trial(("nightly", deal.tests[0]))
  is_held = trial.hold?.place.batch == deal.batch and @state.phase_of("nightly") == :running
  if is_held and trial.losses >= 2 {
    @write_down(runner, deal, deal.tests[0], :lost, @is_repeat(deal.tests[0]))
  }
}

fn Pool.expire(edit self, runner: Name) {
  @foresee_loss(runner)
  losses.expire(edit @state, touchy, runner)
}

// The runner has to be dealt something if any test may go to it, and nothing that may not.
fn Pool.fetch(edit self, runner: Name) -> Deal? {
  @foresee_loss(runner)
  allowed = @state.trials.all()
    .to_list()
    .filter(((_, trial)) => @may_be_dealt(runner, trial))
    .map(((key, _)) => key.1)
  dealt = helpers.fetch(edit @state, runner, touchy, @elapsed)
  @last_fetches[runner] = @elapsed
  expect (dealt is none) == allowed.is_empty()

  deal = try dealt
  expect not deal.tests.is_empty() and not @state.run("nightly").set_aside.has(runner)
  expect deal.tests.filter(test => not allowed.has(test)) == []

  // It's dealt its repeats before anything else, but for those that have been lost twice.
  urgent = allowed.filter(test => @is_repeat(test) and @state.trial(("nightly", test)).losses < 2)
  expect deal.tests.first_items(urgent.size).all(test => urgent.has(test))

  for test in deal.tests { @holders[test] = deal.batch }
  @deals.push((runner, deal))
  deal
}

fn Pool.expected(self, test: TestName) -> Outcome { @state.trial(("nightly", test)).expected }

fn Pool.answer(edit self, runner: Name, deal: Deal, test: TestName, outcome: Outcome) {
  is_repeat = @is_repeat(test)
  helpers.answer(edit @state, runner, deal, test, outcome, touchy) catch Rejection(_) { return }
  @unsteady.swap_remove(runner)
  @write_down(runner, deal, test, outcome, is_repeat)
}

// The team names the runner in an ASIDE, which only a final report can refuse.
fn Pool.name(edit self, runner: Name) {
  was = @state.run("nightly")
  is_late = was.phase is :finished and not was.set_aside.has(runner)
  suspects.set_aside_by_hand(edit @state, touchy, "nightly", runner, has_token: true) catch e {
    expect is_late and e is :finished
    return
  }

  expect not is_late
    and @state.run("nightly").set_aside
      == if was.set_aside.has(runner) { was.set_aside } else { was.set_aside + [runner] }
  @named.push(runner)
}

fn Pool.take_random_step(edit self, edit rng: random.Rng) {
  runner = unruly[rng.below(unruly.size)]
  match rng.below(13) {
    0 => @expire(runner)
    1 => suspects.withdraw_some(edit @state, touchy, "nightly")
    2 => @elapsed += touchy.lease / 2
    3..=5 => _ = @fetch(runner)
    else => {
      (owner, deal) = copy (rng.choice(@deals.last_items(4)) else return)
      for test in deal.tests.first_items(1 + rng.below(3)) {
        is_right = @careful.has(owner) and rng.below(5) > 0
        outcome = if is_right { @expected(test) } else { outcomes[rng.below(outcomes.size)] }
        @answer(owner, deal, test, outcome)
      }
    }
  }
}

// Two more runners, which fail every test alike and so can't be outvoted, do what's left. They're
// soon doubted, and the others fall silent.
fn Pool.finish(edit self) {
  for runner in unruly { @expire(runner) }
  for _ in 0..10 * suite_size {
    if @state.phase_of("nightly") == :finished { return }
    suspects.withdraw_some(edit @state, touchy, "nightly")
    @elapsed += touchy.lease / 2
    for runner in finishers {
      deal = @fetch(runner) else continue
      for test in deal.tests { @answer(runner, deal, test, :timeout) }
    }
  }
}

// The label that a test has after these outcomes, as README.md words it.
fn label_for(expected: Str, results: [Str], repeats: Repeats) -> Label {
  if results == [expected] { return :expected }
  [first, second, previous, ..] = results else return :unfinished
  later = [second] + results[3..]
  if later.any(
    outcome => outcome == expected or [first, outcome].count(one => one == "pass") == 1
  ) {
    return :flaky
  }

  if results[3..].size < repeats and first != "lost" and not later.has("lost") {
    return :unfinished
  }

  if first == "pass" {
    :unexpected_pass
  } else if previous == "pass" {
    :regression
  } else {
    :already_failing
  }
}

fn Pool.check_line(self, line: Str) {
  [label, expected, evidence, test] = line.words().list() else panic("a line has four words")
  answers = if evidence == "-" { [] } else { evidence.split(',').list() }
  runners = answers.map(answer => answer.cut(':').0)
  results = answers.map(answer => answer.cut(':').1 else panic("an answer has an outcome"))
  for step, answer in answers {
    expect @diary.has((test, if step == 2 { "b1" } else { "b2" }, answer))
    expect label_for(expected, results[..step], @repeats) == :unfinished
    expect not @state.run("nightly").set_aside.any(runner => runner == runners[step])
    expect not @named.any(runner => runner == runners[step])
  }

  expect label == label_for(expected, results, @repeats).name
  expect runners.size < 2 or runners[0] != runners[1]
}

test "whatever the runners do, the run ends with an honest report" (seed: u64, is_stopped: Bool) {
  play(seed, is_stopped, repeats: 0)
}

test "whatever the runners do, a run with repeats ends with an honest report" (
  seed: u64,
  is_stopped: Bool,
  repeats: Repeats,
) {
  play(seed, is_stopped, repeats)
}

test "whomever the team sets aside, and whenever, the run ends with an honest report" (
  seed: u64,
  is_stopped: Bool,
  repeats: Repeats,
) {
  play(seed, is_stopped, repeats, has_asides: true)
}

test "however many machines keep rebooting, the run ends with an honest report" (
  seed: u64,
  repeats: Repeats,
) {
  play(seed, is_stopped: false, repeats: repeats, has_reboots: true)
}

fn play(
  seed: u64,
  is_stopped: Bool,
  repeats: Repeats,
  has_asides: Bool = false,
  has_reboots: Bool = false,
) {
  var pool = Pool(repeats), rng = random.new(seed)
  rebooting = unruly.last_items(if has_reboots { 1 + rng.below(unruly.size) } else { 0 })
  pool.careful = unruly[..rng.below(unruly.size)]
  for _ in 0..rng.below(200) {
    before = copy pool.state
    if has_asides and rng.below(50) == 0 {
      pool.name(unruly[rng.below(unruly.size)])
    } else if has_reboots and rng.below(2) == 0 {
      _ = pool.fetch(rebooting[rng.below(rebooting.size)])
    } else {
      pool.take_random_step(edit rng)
    }

    var tx = saved_state.fake_tx("", Moment.epoch())
    saved_state.run_rules(before, pool.state, edit tx)
    expect tx.broken_rule is none
    pool.check_for_stall()
  }

  if is_stopped { runs.stop(edit pool.state, "nightly") }
  if has_asides { pool.name(unruly[rng.below(unruly.size)]) }
  pool.finish()

  var reader = report.Reader(pool.state, "nightly")
  page = reader.next_page(pool.state, 2 * suite_size) else panic("the report isn't empty")
  for line in page.lines() { pool.check_line(line) }

  expect is_stopped or not page.contains("unfinished")
  expect page.lines().map(line => Text(line.cut_last(' ').1 else "")).sorted()
    == List.filled_by(suite_size, i => "t{i}").sorted()
}

// ## Faulty machines

type Condition =
  | healthy    // It answers truly.
  | crashing   // It says that every test crashed.
  | rebooting  // It forgets each batch as soon as it's dealt.

// A runner that's working through a batch.
type Machine { name: Name, condition: Condition, deal: Deal? = none, answered: Size = 0 }

// The first two have this fault, and the rest are healthy.
fn machines_with(fault: Condition, pool_size: Size) -> List<Machine> {
  List.filled_by(pool_size, i => Machine {
    name: Name.of("r{i}") else panic("it's a name"),
    condition: if i < 2 { fault } else { :healthy },
  })
}

// Answers the test that it was running, and fetches more if it then has none.
fn Machine.step(
  edit self,
  edit state: State,
  policy: Policy,
  regressions: Set<Text>,
  elapsed: Duration = 0s,
) {
  if @deal is some(deal) {
    test = deal.tests[@answered]
    outcome: Outcome = if @condition is :crashing {
      :crash
    } else if regressions.has(test) and deal.build == "b2" {
      :fail
    } else {
      :pass
    }

    helpers.answer(edit state, @name, deal, test, outcome, policy) catch Rejection(reason) {
      // Only setting a runner aside takes a test away from the machine that's running it.
      if state.run(deal.run).set_aside.is_empty() { fail reason }
    }

    @answered += 1
    if @answered < deal.tests.size { return }
  }

  dealt = helpers.fetch(edit state, @name, policy, elapsed)
  @deal = if @condition is :rebooting { none } else { dealt }
  @answered = 0
}

test "two quick machines that crash everything are set aside, and every regression is found" {
  policy = Policy { ..helpers.roomy, pool_size: 22, batch_time: 1m, strikes: 10, window: 30 }
  tests = List.filled_by(5_000, i => i.zero_pad(4))
  regressions = Set.of(tests.filter(test => test.ends_with("00")))
  var state = State(), machines = machines_with(:crashing, policy.pool_size)
  for edit machine in machines { machine.step(edit state, policy, regressions) }
  expect machines.all(machine => machine.deal is none)
  helpers.start_run(edit state, "nightly", tests.map(test => test[..]))

  // A crashing machine answers 200 tests in the time that a healthy one takes for one. The healthy
  // ones are out of step with each other.
  for tick in 0..200 * tests.size {
    if state.phase_of("nightly") == :finished { break }
    suspects.withdraw_some(edit state, policy, "nightly")
    for i, edit machine in machines {
      if machine.condition is :crashing or tick % 200 == i * 9 {
        machine.step(edit state, policy, regressions)
      }
    }
  }

  expect report.status(state, "nightly")
    == "finished tests=5000 expected=4950 regression=50 flaky=0 already_failing=0 unexpected_pass=0 unfinished=0 set_aside=r0,r1"
}

test "two machines that only send FETCH hide none of 40 regressions" {
  policy = Policy { ..helpers.roomy, pool_size: 10, batch_time: 1m, strikes: 10, window: 30 }
  tests = List.filled_by(2_000, i => i.zero_pad(4))
  var state = helpers.nightly(tests.map(test => test[..]))
  var rng = random.new(u64(each(0..8))), regressions = Set<Text>()
  while regressions.size < 40 { regressions.add(tests[rng.below(tests.size)]) }

  var machines = machines_with(:rebooting, policy.pool_size)
  var wakes_at = machines.map(_ => rng.below(10))
  for second in 0..3_600 {
    for i, edit machine in machines {
      if wakes_at[i] != second { continue }
      machine.step(edit state, policy, regressions, Duration.from_seconds(second))
      wakes_at[i] += if machine.deal is none { 10 } else { 5 }
    }
  }

  expect report.status(state, "nightly")
    == "finished tests=2000 expected=1960 regression=40 flaky=0 already_failing=0 unexpected_pass=0 unfinished=0 set_aside=-"
  expect state.trials.all().values().all(trial => trial.answers.all(said => said.outcome != :lost))
}

// ## Flaky tests

test "five repeats tell 300 flaky tests from 100 regressions, in exactly 12,200 results" {
  policy = Policy { ..helpers.roomy, pool_size: 12, batch_time: 1m, strikes: 10, window: 30 }
  runners = List.filled_by(policy.pool_size, i => Name.of("r{i}") else panic("it's a name"))
  tests = List.filled_by(10_000, i => i.zero_pad(4))
  var state = helpers.nightly(tests.map(test => test[..]), repeats: 5)
  var tries = List.filled(tests.size, 0), results = 0
  while state.phase_of("nightly") == :running {
    deals = runners.map(runner => helpers.fetch(edit state, runner, policy))
    for at, dealt in deals {
      deal = dealt else continue
      for test in deal.tests {
        i = test.to_int() else panic("a test's name is a number")
        if deal.build == "b2" { tries[i] += 1 }
        is_broken = i % 100 == 0 or (i % 100 <= 3 and tries[i] <= 4)
        outcome: Outcome = if is_broken and deal.build == "b2" { :fail } else { :pass }
        helpers.answer(edit state, runners[at], deal, test, outcome, policy)
        results += 1
      }
    }

    expect deals.any(dealt => dealt is not none)
  }

  expect results == 12_200
  expect report.status(state, "nightly")
    == "finished tests=10000 expected=9600 regression=100 flaky=300 already_failing=0 unexpected_pass=0 unfinished=0 set_aside=-"
}

test "one folder of flaky tests gets none of four healthy runners set aside" {
  policy = Policy { ..helpers.roomy, pool_size: 4, batch_time: 1m, strikes: 10, window: 30 }
  tests = List.filled_by(9_600, i => "css/{i.zero_pad(5)}")
    + List.filled_by(100, i => "dom/reg{i.zero_pad(3)}")
    + List.filled_by(300, i => "webrtc/{i.zero_pad(4)}")
  var state = helpers.nightly(tests.map(test => test[..]))
  var fails_once = Set.of(List.filled_by(150, i => "webrtc/{(2 * i).zero_pad(4)}"))
  var had_work = true
  while replace(edit had_work, false) {
    for runner in unruly {
      suspects.withdraw_some(edit state, policy, "nightly")
      deal = helpers.fetch(edit state, runner, policy) else continue
      had_work = true
      for test in deal.tests {
        is_broken =
          deal.build == "b2" and (test.starts_with("dom/") or fails_once.swap_remove(test))
        outcome: Outcome = if is_broken { :fail } else { :pass }
        helpers.answer(edit state, runner, deal, test, outcome, policy) catch Rejection.stale {}
      }
    }
  }

  expect report.status(state, "nightly")
    == "finished tests=10000 expected=9750 regression=100 flaky=150 already_failing=0 unexpected_pass=0 unfinished=0 set_aside=-"
}

// ## Tests that kill machines

// The builds on which a test kills whichever machine runs it. Otherwise it passes.
table Danger | label: Label     | deaths: Int {
  harmless   | :expected        | 0
  on_current | :regression      | 6
  on_both    | :already_failing | 9
}

type Dangers = List<Danger> where it.size <= 8

test "whichever tests kill machines, each try costs three, and the run ends" (
  dangers: Dangers,
  repeats: Repeats,
  seed: u64,
) {
  names = List.filled_by(dangers.size, i => "{i}")
  var state = helpers.nightly(names.map(name => name[..]), repeats), rng = random.new(seed)
  var deaths = List.filled(dangers.size, 0)
  while state.phase_of("nightly") == :running {
    runner = unruly[rng.below(unruly.size)]
    deal = helpers.fetch(edit state, runner) else continue
    for test in deal.tests {
      i = test.to_int() else panic("a test's name is a number")
      if dangers[i] is :harmless or (dangers[i] is :on_current and deal.build == "b1") {
        helpers.answer(edit state, runner, deal, test, :pass)
        continue
      }

      deaths[i] += 1
      expect deaths[i] <= dangers[i].deaths

      // Its lease runs out, or else it restarts and gives the batch up with its next FETCH.
      if rng.below(2) == 0 { losses.expire(edit state, helpers.roomy, runner) }
      break
    }
  }

  for i, danger in dangers {
    expect helpers.label_of(state, test_name(names[i])) == danger.label
    expect deaths[i] == danger.deaths
  }
}
