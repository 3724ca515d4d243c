// A runner's standing in a run is its doubt, its unsteadiness and its strikes. Each has a part of
// this module, and no other module edits their tables. eligibility.stet acts on the first two, and
// suspects.stet sets a runner aside for the third.
part standing/doubts, standing/steadiness, standing/strikes

import ./names { Name }
import ./policy { Policy }
import ./state { State, StrikeLink, Tally, TrialKey }
import ./trials { Answer, GivenOutcome, Outcome }

// Takes account of the result that the runner is about to have saved, for a test that it holds.
pub fn weigh_result(
  edit state: State,
  policy: Policy,
  runner: Name,
  key: TrialKey,
  outcome: GivenOutcome,
) {
  make_steady(edit state, key.0, runner)
  count_toward_doubt(edit state, policy, key, outcome)
}

// Takes account of the batch that the runner is about to lose or give up, and of any test that it
// will answer `lost` by that.
pub fn weigh_loss(edit state: State, policy: Policy, runner: Name, lost: TrialKey?) {
  make_unsteady_if_unanswered(edit state, runner)
  if lost is some(key) { count_toward_doubt(edit state, policy, key, :lost) }
}

// Takes one step in deleting the run's standings, from each table that `State.has_standings` reads.
pub fn forget_some(edit state: State, policy: Policy, run: Name) {
  _ = state.tallies.remove_range(:under(run), policy.rows_per_change)
  _ = state.surprises.remove_range(:under(run), policy.rows_per_change)
  _ = state.unsteady.remove_range(:under(run), policy.rows_per_change)
  _ = state.strike_links.remove_range(:under(run), policy.rows_per_change)
}
