// The rules that every change to the State has to follow. Each is proved for all of the program's
// changes, and is also tested as the server runs, so nothing is saved if one is broken.
part of state

pub State is saved_state.Stored {
  fn rules(before: State, after: State, edit tx: saved_state.Tx) {
    kept_suite = tx.keeps_rule(
      "tests are added only before the start, and are never lost",
      suite_is_fixed(before, after),
    )
    proved require kept_suite

    kept_no_tests = tx.keeps_rule(
      "a run that's gone leaves no tests for the next of its name",
      nothing_is_left(before, after),
    )
    proved require kept_no_tests

    kept_final = tx.keeps_rule("a final report never changes", report_is_final(before, after))
    proved require kept_final

    kept_clean = tx.keeps_rule(
      "a final report has no answer from a set-aside runner",
      report_is_clean(before, after),
    )
    proved require kept_clean
  }
}

// ## The report

fn suite_is_fixed(before: State, after: State) -> Bool {
  after.trials.all_changes(before.trials, (key, was, now) => match (was, now) {
    (none, _) => before.phase_of(key.0) == :loading
    (_, none) => after.is_dropped(key.0)
    (some(old_trial), some(new_trial)) => old_trial.expected == new_trial.expected
  })
}

fn nothing_is_left(before: State, after: State) -> Bool {
  after.runs.all_changes(before.runs, (name, _, now) => {
    now is not none or after.trials.count_under(name) == 0
  })
}

fn report_is_final(before: State, after: State) -> Bool {
  after.runs.all_changes(before.runs, (name, _, _) => may_edit(before, after, name))
    and after.trials.all_changes(before.trials, (key, _, _) => may_edit(before, after, key.0))
}

fn report_is_clean(before: State, after: State) -> Bool {
  after.runs.all_changes(before.runs, (name, _, now) => {
    run = now else return true
    run.phase is not :finished
      or run.set_aside.all(runner => not after.has_answers_from(name, runner))
  })
}

fn may_edit(before: State, after: State, run: Name) -> Bool {
  before.phase_of(run) != :finished or after.is_dropped(run)
}

fn State.is_dropped(self, run: Name) -> Bool { @phase_of(run) is none | some(:dropping) }
