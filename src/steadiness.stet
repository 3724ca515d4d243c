// Keeps a test's last chance from the runners that have just lost a batch, so that a machine which
// keeps rebooting can't make the test `lost`. One result makes a runner steady again.
import ./names { Name }
import ./state { State, TrialKey }

// Takes account of the batch that the runner is about to lose or give up.
pub fn weigh_loss(edit state: State, runner: Name) {
  claim identical(state, State { ..old state, unsteady: state.unsteady })
  claim follows_loss(old state, state, runner)

  batch = state.batch_of(runner) else return
  if state.phase_of(batch.run) != :running { return }
  var held = state.trials.all_by(it => it.held).under((batch.run, batch.id))
  if held.next() is not none { state.unsteady.put((batch.run, runner), ()) }
}

// Whether the same runners are unsteady, and this one too if its batch had a test unanswered.
pub spec fn follows_loss(before: State, after: State, runner: Name) -> Bool {
  if before.batch_of(runner) is some(batch)
      and before.phase_of(batch.run) == :running
      and (any key: TrialKey {
        key.0 == batch.run and before.trials.row(key)?.hold?.place.batch == batch.id
      }) {
    after.is_unsteady(batch.run, runner)
      and after.unsteady.differs_only_at(before.unsteady, (batch.run, runner))
  } else {
    identical(after.unsteady, before.unsteady)
  }
}
