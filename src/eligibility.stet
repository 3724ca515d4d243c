// Decides who may take a queued test, by the rules on checks, doubt, unsteadiness and repeats. A
// test only ever waits for an active runner that could take it, so that none of them stalls a run.
import ./lanes { Lane }
import ./names { Name }
import ./policy { Policy }
import ./standing
import ./state { State, TrialKey }

// A runner that's asking a run for work, and the others that come before it there. Finding those
// means looking at every runner, so it's done once and not for each lane.
pub data Candidate {
  run: Name,
  runner: Name,
  leaves_checks_to: List<Name> = [],      // empty unless it's doubted
  leaves_twice_lost_to: List<Name> = [],  // empty unless it's unsteady
}

pub fn Candidate.new(
  state: State,
  policy: Policy,
  run: Name,
  runner: Name,
  now: MonotonicTime,
) -> Candidate {
  claim result.run == run and result.runner == runner and result.is_up_to_date(state, policy, now)

  is_doubted = standing.is_doubted(state, policy, run, runner)
  is_unsteady = standing.is_unsteady(state, run, runner)
  if not is_doubted and not is_unsteady { return Candidate { run, runner } }

  var steady = state.known_runners()
  steady.retain(other => {
    is_active(state, policy, other, now)
      and not state.has_set_aside(run, other)
      and not standing.is_unsteady(state, run, other)
  })

  var candidate = Candidate { run, runner }
  if is_doubted {
    candidate.leaves_checks_to =
      steady.filter(other => not standing.is_doubted(state, policy, run, other))
  }

  if is_unsteady { candidate.leaves_twice_lost_to = steady }
  candidate
}

pub fn Candidate.may_take(
  self,
  lane: Lane,
  state: State,
  policy: Policy,
  now: MonotonicTime,
) -> Bool {
  proved require @is_up_to_date(state, policy, now)
  claim if result { allows(state, policy, @run, @runner, lane, now) }

  match lane.need {
    :check(first_runner, _) => @runner != first_runner and not @yields(lane, except: first_runner)
    :repeat(second_runner)
      if is_active(state, policy, second_runner, now)
        and not state.has_set_aside(@run, second_runner) => @runner == second_runner
    :repeat(_) | :first_try => not @yields(lane)
  }
}

// Whether it has to leave the lane's tests to someone, given that any runner but `except` could
// take them. A steady runner that's doubted counts, since it only ever yields to another that's
// steady.
fn Candidate.yields(self, lane: Lane, except: Str? = none) -> Bool {
  (lane.need is :check(_, _) and @leaves_checks_to.any(other => other != except))
    or (lane.is_isolated() and @leaves_twice_lost_to.any(other => other != except))
}

fn is_active(state: State, policy: Policy, runner: Name, now: MonotonicTime) -> Bool {
  state.batch_of(runner) is not none
    or (state.fetched_at.get(runner) is some(fetched) and now - fetched <= policy.lease)
}

// ## The rules as the claims state them

// Whether the runner may be dealt any test of the run that belongs in this lane.
pub spec fn allows(
  state: State,
  policy: Policy,
  run: Name,
  runner: Name,
  lane: Lane,
  now: MonotonicTime,
) -> Bool {
  every key: TrialKey {
    if key.0 == run and state.trials.row(key) is some(trial) and lane.suits(trial) {
      trial.checked_runner() != runner
        and not must_leave_check(state, policy, runner, key, now)
        and not must_leave_repeat(state, policy, runner, key, now)
        and not must_leave_twice_lost(state, policy, runner, key, now)
    }
  }
}

// Whether the runner is doubted, the test needs a check, and an active, undoubted and steady runner
// could give it.
pub spec fn must_leave_check(
  state: State,
  policy: Policy,
  runner: Name,
  key: TrialKey,
  now: MonotonicTime,
) -> Bool {
  standing.is_doubted(state, policy, key.0, runner)
    and state.trials.row(key)?.checked_runner() is some(checked)
    and any other: Name {
      other != checked
        and is_active_and_steady(state, policy, key.0, other, now)
        and not standing.is_doubted(state, policy, key.0, other)
    }
}

// Whether the test is due a repeat, and its second answer is from another runner that could give
// it.
pub spec fn must_leave_repeat(
  state: State,
  policy: Policy,
  runner: Name,
  key: TrialKey,
  now: MonotonicTime,
) -> Bool {
  state.trials.row(key) is some(trial)
    and trial.answers[..] is [_, second, _, ..]
    and second.runner != runner
    and is_active(state, policy, second.runner, now)
    and not state.has_set_aside(key.0, second.runner)
}

// Whether the runner is unsteady, the test has two losses, and the rules on checks, doubt and
// repeats would let an active, steady runner take it.
pub spec fn must_leave_twice_lost(
  state: State,
  policy: Policy,
  runner: Name,
  key: TrialKey,
  now: MonotonicTime,
) -> Bool {
  standing.is_unsteady(state, key.0, runner)
    and state.trials.row(key) is some(trial)
    and trial.losses >= 2
    and any other: Name {
      is_active_and_steady(state, policy, key.0, other, now)
        and trial.checked_runner() != other
        and not must_leave_check(state, policy, other, key, now)
        and not must_leave_repeat(state, policy, other, key, now)
    }
}

// A runner that the run has set aside doesn't count.
spec fn is_active_and_steady(
  state: State,
  policy: Policy,
  run: Name,
  runner: Name,
  now: MonotonicTime,
) -> Bool {
  is_active(state, policy, runner, now)
    and not state.has_set_aside(run, runner)
    and not standing.is_unsteady(state, run, runner)
}

// Whether its two lists have just the runners that come before it.
pub spec fn Candidate.is_up_to_date(
  self,
  state: State,
  policy: Policy,
  now: MonotonicTime,
) -> Bool {
  every other: Name {
    @leaves_checks_to.has(other)
        == (standing.is_doubted(state, policy, @run, @runner)
          and is_active_and_steady(state, policy, @run, other, now)
          and not standing.is_doubted(state, policy, @run, other))
      and @leaves_twice_lost_to.has(other)
        == (standing.is_unsteady(state, @run, @runner)
          and is_active_and_steady(state, policy, @run, other, now))
  }
}
