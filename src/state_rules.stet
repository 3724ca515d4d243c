// The rules that every change to the State has to follow. Each is proved for all of the program's
// changes, and is also tested as the server runs, so nothing is saved if one is broken.
part of state

pub State is saved_state.Stored {
  fn rules(before: State, after: State, edit tx: saved_state.Tx) {
    kept_suite = tx.keeps_rule(
      "tests are added only before the start, and are never lost",
      suite_is_fixed(before, after),
    )
    proved require kept_suite

    left_nothing = tx.keeps_rule(
      "a run that's gone leaves no tests, batches or standings for the next of its name",
      nothing_is_left(before, after),
    )
    proved require left_nothing

    kept_final = tx.keeps_rule("a final report never changes", report_is_final(before, after))
    proved require kept_final

    kept_clean = tx.keeps_rule(
      "a final report has no answer from a set-aside runner",
      report_is_clean(before, after),
    )
    proved require kept_clean

    kept_order =
      tx.keeps_rule("a run only moves forward, and keeps its builds", moves_forward(before, after))
    proved require kept_order

    kept_repeats = tx.keeps_rule(
      "a test has the number of repeats that its run was created with",
      repeats_are_fixed(before, after),
    )
    proved require kept_repeats

    kept_full =
      tx.keeps_rule("a run that isn't stopped finishes every test", ends_in_full(before, after))
    proved require kept_full

    kept_aside = tx.keeps_rule("a runner that's set aside stays so", stays_aside(before, after))
    proved require kept_aside

    kept_out =
      tx.keeps_rule("a set-aside runner gets and answers no test", is_shut_out(before, after))
    proved require kept_out

    kept_credit =
      tx.keeps_rule("only a test's holder answers it, once", holder_answers(before, after))
    proved require kept_credit

    kept_answers =
      tx.keeps_rule("an answer is kept unless it's withdrawn", answers_are_kept(before, after))
    proved require kept_answers

    // This one is about rows that a change doesn't touch, so it's proved but isn't tested here.
    if not tx.skips_proof {
      proved require if before.holds_are_live() { after.holds_are_live() }
    }
  }
}

// ## The report

fn suite_is_fixed(before: State, after: State) -> Bool {
  after.trials.all_changes(before.trials, (key, was, now) => match (was, now) {
    (none, _) => before.phase_of(key.0) == :loading
    (_, none) => after.is_dropped(key.0)
    (some(old_trial), some(new_trial)) => old_trial.expected == new_trial.expected
  })
}

fn nothing_is_left(before: State, after: State) -> Bool {
  after.runs.all_changes(before.runs, (name, _, now) => {
    now is not none
      or (after.trials.count_under(name) == 0
        and not after.has_batches(name)
        and not after.has_standings(name))
  })
}

fn report_is_final(before: State, after: State) -> Bool {
  after.runs.all_changes(before.runs, (name, _, _) => may_edit(before, after, name))
    and after.trials.all_changes(before.trials, (key, _, _) => may_edit(before, after, key.0))
}

fn report_is_clean(before: State, after: State) -> Bool {
  after.runs.all_changes(before.runs, (name, _, now) => {
    run = now else return true
    run.phase is not :finished
      or run.set_aside.all(runner => not after.has_answers_from(name, runner))
  })
}

fn moves_forward(before: State, after: State) -> Bool {
  after.runs.all_changes(before.runs, (_, was, now) => {
    keeps_builds = match (was, now) {
      (some(old_run), some(run)) =>
        old_run.build == run.build and old_run.previous_build == run.previous_build
      else => true
    }

    keeps_builds and (was?.phase == now?.phase or may_follow(was?.phase, now?.phase))
  })
}

// None stands for a run that doesn't exist. One change may pass through several phases.
fn may_follow(was: Phase?, now: Phase?) -> Bool {
  match was {
    none => now is some(:loading)
    some(:loading) => now is some(:running | :stopping | :finished)
    some(:running) => now is some(:stopping | :finished)
    some(:stopping) => now is some(:finished | :dropping) | none
    some(:finished) => now is some(:dropping) | none
    some(:dropping) => now is none
  }
}

fn repeats_are_fixed(before: State, after: State) -> Bool {
  after.runs.all_changes(before.runs, (_, was, now) => {
    (some(old_run), some(run)) = (was, now) else return true
    old_run.repeats == run.repeats
  })
    and after.trials.all_changes(before.trials, (key, was, now) => match (was, now) {
      (_, none) => true
      (none, some(trial)) => after.runs.get(key.0)?.repeats == trial.repeats
      (some(old_trial), some(trial)) => old_trial.repeats == trial.repeats
    })
}

fn ends_in_full(before: State, after: State) -> Bool {
  after.runs.all_changes(before.runs, (name, was, now) => {
    run = now else return true
    has_ended = was?.phase is some(:loading | :running) and run.phase is :stopping | :finished
    if has_ended {
      return run.was_stopped or after.count_labeled(name, :unfinished) == 0
    }

    // Only the change that ends a run may mark it as stopped.
    run.was_stopped == (was?.was_stopped else false)
  })
}

fn may_edit(before: State, after: State, run: Name) -> Bool {
  before.phase_of(run) != :finished or after.is_dropped(run)
}

fn State.is_dropped(self, run: Name) -> Bool { @phase_of(run) is none | some(:dropping) }

// ## Runners and their answers

fn stays_aside(before: State, after: State) -> Bool {
  after.runs.all_changes(before.runs, (_, was, now) => {
    (some(old_run), some(new_run)) = (was, now) else return true
    old_run.set_aside.all(runner => new_run.set_aside.has(runner))
  })
}

fn is_shut_out(before: State, after: State) -> Bool {
  after.trials.all_changes(before.trials, (key, was, now) => {
    trial = now else return true
    if trial.hold is some(hold) and after.has_set_aside(key.0, hold.runner) { return false }
    answer = trial.answers.get(was?.answers.size else 0) else return true
    not before.has_set_aside(key.0, answer.runner)
  })
}

// A test gains an answer only from the runner that had it, for the build that it was held for. And
// it has to go back to the queue before it's held again.
fn holder_answers(before: State, after: State) -> Bool {
  after.trials.all_changes(before.trials, (_, was, now) => match (was, now) {
    (_, none) => true
    (none, some(trial)) => trial.answers.is_empty() and trial.hold is none
    (some(old_trial), some(trial)) => {
      if old_trial.hold is not none and trial.hold is not none {
        return old_trial.hold == trial.hold and old_trial.answers == trial.answers
      }

      answer = trial.answers.get(old_trial.answers.size) else return true
      trial.answers.size == old_trial.answers.size + 1
        and old_trial.hold is some(hold)
        and hold.runner == answer.runner
        and hold.build == answer.build
    }
  })
}

// No answer is edited. A test loses answers only from a set-aside runner's onward, and is then
// queued again.
fn answers_are_kept(before: State, after: State) -> Bool {
  after.trials.all_changes(before.trials, (key, was, now) => {
    (some(old_trial), some(trial)) = (was, now) else return true
    shared_size = min(old_trial.answers.size, trial.answers.size)
    if trial.answers[..shared_size] != old_trial.answers[..shared_size] { return false }
    first_lost = old_trial.answers.get(shared_size) else return true
    after.has_set_aside(key.0, first_lost.runner) and trial.is_queued()
  })
}

// ## Leases

// Whether each held test of a running run is in its runner's present batch. No test can then be
// stranded, since it's released when that batch ends. Nor does a set-aside runner hold any.
pub spec fn State.holds_are_live(self) -> Bool {
  (every runner: Name {
    if @batch_of(runner) is some(batch) { batch.id <= @batches_dealt }
  })
    and every key: TrialKey {
      if @trials.row(key)?.hold is some(hold) { @is_live(key.0, hold) }
    }
}

spec fn State.is_live(self, run: Name, hold: trials.Hold) -> Bool {
  match @phase_of(run) {
    none | some(:loading) => false
    some(:running) => @batch_of(hold.runner) is some(batch)
      and batch.run == run
      and batch.id == hold.place.batch
      and not @has_set_aside(run, hold.runner)
    some(:stopping | :finished | :dropping) => true
  }
}

pub proof fn new_state_has_live_holds() { claim State {}.holds_are_live() }
