// Keeps a test's last chance from the runners that have just lost a batch, so that a machine which
// keeps rebooting can't make the test `lost`. One result makes a runner steady again.
part of standing

pub fn is_unsteady(state: State, run: Name, runner: Name) -> Bool {
  state.unsteady.has((run, runner))
}

// This has to come before the batch's tests are released, since it looks for one that's held.
fn make_unsteady_if_unanswered(edit state: State, runner: Name) {
  claim identical(state, State { ..old state, unsteady: state.unsteady })
  claim follows_loss(old state, state, runner)

  batch = state.batch_of(runner) else return
  if state.phase_of(batch.run) != :running { return }
  var held = state.trials.all_by(it => it.held).under((batch.run, batch.id))
  if held.next() is not none { state.unsteady.put((batch.run, runner), ()) }
}

fn make_steady(edit state: State, run: Name, runner: Name) { state.unsteady.remove((run, runner)) }

// Whether the same runners are unsteady, and this one too if its batch had a test unanswered.
pub spec fn follows_loss(before: State, after: State, runner: Name) -> Bool {
  if before.batch_of(runner) is some(batch)
      and before.phase_of(batch.run) == :running
      and (any key: TrialKey {
        key.0 == batch.run and before.trials.row(key)?.hold?.place.batch == batch.id
      }) {
    is_unsteady(after, batch.run, runner)
      and after.unsteady.differs_only_at(before.unsteady, (batch.run, runner))
  } else {
    identical(after.unsteady, before.unsteady)
  }
}
