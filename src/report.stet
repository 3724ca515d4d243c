// What the team is told about a run.
import ./names { Name, TestName }
import ./rejection { Rejection }
import ./state { Run, State }
import ./trials { Label, Trial }

pub fn status(state: State, name: Name) -> Text {
  run = state.run(name)
  counts = Label.all.map(label => "{label.name}={state.count_labeled(name, label)}").join(" ")
  "{run.phase.name} tests={state.trials.count_under(name)} {counts} set_aside={listed(run.set_aside.map(runner => Text(runner)))}"
}

// The run was dropped while its report was being read.
pub data Dropped {}

// Reads a final report a page at a time, so that a slow client doesn't hold on to an old State.
pub type Reader {
  name: Name,
  run: Run,
  pub readonly size: Int,
  last_read: TestName? = none,
  printed: ProofOnly<List<TestName>> = proof_only([]),  // the test of each line so far
}
  // No test is printed twice.
  claim every i in 0..@printed.size {
    every j in 0..i { @printed[j] < @printed[i] }
  }
  claim @last_read == @printed.last()

// Whether it has printed the run's tests up to the last that it read, and no others.
spec fn Reader.has_skipped_none(self, state: State) -> Bool {
  every test: TestName {
    @printed.has(test)
      == (state.trials.row((@name, test)) is not none and not is_after(test, @last_read))
  }
}

spec fn is_after(test: TestName, last: TestName?) -> Bool {
  if last is some(earlier) { earlier < test } else { true }
}

pub fn Reader.new(state: State, name: Name) -> Reader {
  claim succeeds == (state.phase_of(name) == :finished)
  claim if succeeds {
    result.name == name and result.printed.is_empty() and result.has_skipped_none(state)
  }

  claim if succeeds { result.size == state.trials.count_under(name) }

  run = state.run(name)
  if run.phase is :dropping { fail Rejection.missing }
  if run.phase is not :finished { fail Rejection.unfinished }
  Reader { name, run, size: state.trials.count_under(name) }
}

// Returns up to `page_size` more lines, in the order of the tests' names, or none at the end.
pub fn Reader.next_page(edit self, state: State, page_size: Int) -> Text? {
  require page_size > 0

  // **The report.** The pages leave out no test, and end only when they've printed them all.
  claim if (old self).has_skipped_none(state) { @has_skipped_none(state) }
  claim if succeeds and result is none and (old self).has_skipped_none(state) {
    every test: TestName {
      @printed.has(test) == (state.trials.row((@name, test)) is not none)
    }
  }

  // By then there have been as many lines as the report's first line promised.
  claim if succeeds and result is none and (old self).has_skipped_none(state) {
    if state.trials.keys_in(:under(@name)) returns _ {
      @printed.size == state.trials.count_under(@name)
    }
  }

  // A page is exactly the lines of the tests that it adds to those that were printed.
  claim (old @printed).is_prefix_of(@printed) and @name == old @name and @size == old @size
  claim if succeeds {
    match result {
      some(page) =>
        page == @printed[(old @printed).size..].flat_map(test => line_for(state, @name, test))
      none => @printed == old @printed
    }
  }

  claim if succeeds and result is not none { @printed.size > (old @printed).size }
  claim fails == (state.runs.row(@name) != @run)

  if state.runs.get(@name) != @run { fail Dropped {} }
  rows = rows_after(state, @name, @last_read, page_size)
  if rows.is_empty() {
    proof if @has_skipped_none(state) { count_is_known(state, @name, @printed) }
    return none
  }

  @last_read = rows[rows.size - 1].0
  @printed = proof_only(@printed + rows.map(row => row.0))
  page_of(state, @name, rows)
}

fn page_of(state: State, run: Name, rows: [(TestName, Trial)]) -> Text {
  proved require every (test, trial) in rows {
    identical(state.trials.row((run, test)), some(trial))
  }

  claim result == rows.map(row => row.0).flat_map(test => line_for(state, run, test))

  var page = ""
  for (test, trial) in rows { page.add(line(test, trial)) }

  page
}

// Returns the first of the run's tests whose names come after `last`.
fn rows_after(state: State, run: Name, last: TestName?, limit: Int) -> List<(TestName, Trial)> {
  require limit > 0
  claim every (test, trial) in result {
    identical(state.trials.row((run, test)), some(trial)) and is_after(test, last)
  }

  claim every i in 0..result.size {
    every j in 0..i { result[j].0 < result[i].0 }
  }

  claim every test: TestName {
    if state.trials.row((run, test)) is not none and is_after(test, last) {
      result.any(row => row.0 == test) or (result.last() is some(end) and end.0 < test)
    }
  }

  last_key = last.map(test => (run, test))
  rows = state.trials.all().under(run).after(last_key).limit(limit).to_list()
  rows.map((((_, test), trial)) => (test, trial))
}

spec fn line_for(state: State, run: Name, test: TestName) -> [u8] {
  if state.trials.row((run, test)) is some(trial) { line(test, trial).bytes } else { [] }
}

fn line(test: TestName, trial: Trial) -> Text {
  // It begins with the test's label, and ends with its name.
  claim result.starts_with("{trial.label().name} {trial.expected.name} ")
  claim result.ends_with(" {test}\n")

  answers = trial.answers.map(answer => "{answer.runner}:{answer.outcome.name}")
  "{trial.label().name} {trial.expected.name} {listed(answers)} {test}\n"
}

// Makes one word of a list, even if it's empty.
fn listed(items: [Text]) -> Text {
  if items.is_empty() { "-" } else { items.join(",") }
}

// A list that has each of the run's tests once is as long as the run's count.
proof fn count_is_known(state: State, run: Name, tests: [TestName]) {
  require tests.all_distinct(test => test)
  require every test: TestName {
    tests.has(test) == (state.trials.row((run, test)) is not none)
  }

  claim if state.trials.keys_in(:under(run)) returns keys { tests.size == keys.size }

  if state.trials.keys_in(:under(run)) returns keys {
    prove every key in keys { key.0 == run and tests.has(key.1) }
    prove keys.all_distinct(key => key.1)
    pigeonhole(keys, key => key.1, tests)
    prove every test in tests { keys.has((run, test)) }
    pigeonhole(tests, test => (run, test), keys)
  }
}
