// Fills batches from the queue, and deals them to runners.
import ./eligibility { Candidate }
import ./lanes { Lane, LaneKey }
import ./leases
import ./losses
import ./names { Name, TestName }
import ./policy { Policy }
import ./runs
import ./standing
import ./state { Batch, State, TrialKey }
import ./trials { Place, Trial }

const max_batch_size = 500

// A batch as its runner sees it. It isn't told what's expected, or which try this is.
pub data Deal { batch: Int, run: Name, build: Name, tests: List<TestName> = [], estimate: Int = 0 }

// Deals from the oldest run that has work for this runner. A runner has one batch at a time, so
// asking for another gives up the rest of its last.
pub fn fetch(
  edit state: State,
  policy: Policy,
  runner: Name,
  now: Moment,
  monotonic_now: MonotonicTime,
) -> Deal? {
  // **The right build.** Each test that the runner is told of is held for it, on the build that
  // it's told to try.
  claim if result is some(deal) { deal.is_held_by(runner, state) }
  claim state.batch_of(runner)?.id == result?.batch and state.batch_of(runner)?.run == result?.run

  // **Doubt.** A doubted runner is dealt no check that an active, undoubted and steady runner could
  // take.
  claim if result is some(deal) {
    every test in deal.tests {
      not eligibility.must_leave_check(state, policy, runner, (deal.run, test), monotonic_now)
    }
  }

  // **Repeats.** None goes to another runner while its second runner is active and not set aside.
  claim if result is some(deal) {
    every test in deal.tests {
      not eligibility.must_leave_repeat(state, policy, runner, (deal.run, test), monotonic_now)
    }
  }

  // **Unsteadiness.** An unsteady runner is dealt no twice-lost test that an active, steady runner
  // could take. To give up a test makes it unsteady, and nobody else's standing changes.
  claim if result is some(deal) {
    every test in deal.tests {
      not eligibility.must_leave_twice_lost(state, policy, runner, (deal.run, test), monotonic_now)
    }
  }

  claim standing.follows_loss(old state, state, runner)

  // Only the run of the last batch can change, by finishing.
  claim identical(state.runs, (old state).runs)
    or ((old state).batch_of(runner) is some(last) and runs.is_settled(old state, state, last.run))
  claim if (old state).holds_are_live() { state.holds_are_live() }

  // Nothing else is dealt, and nothing is taken from another batch.
  claim every key: TrialKey {
    if (old state).trials.row(key) is some(was)
        and (old state).batch_of(runner) is some(last)
        and losses.is_in_batch(key, was, last)
        and (old state).phase_of(last.run) == :running {
      state.trials.row(key) is some(trial)
        and trial.hold is none
        and (trial.has_record_of(was) or losses.is_lost_by(runner, was, trial))
    } else if result is some(deal) and deal.has(key) {
      (old state).trials.row(key) is some(was)
        and state.trials.row(key) is some(trial)
        and trial.has_record_of(was)
        and was.hold is none
    } else {
      identical(state.trials.row(key), (old state).trials.row(key))
    }
  }

  if state.batch_of(runner) is some(last) and last.id > state.batches_dealt {
    panic("ids only rise")
  }

  state.fetched_at.put(runner, monotonic_now)

  // Giving up the last batch may make the runner doubted or unsteady, which decides what it's
  // dealt. But it keeps those tests until after the deal, or a machine that keeps restarting would
  // always win them back.
  loss = losses.begin(edit state, policy, runner)
  spec judged = state
  deal = deal_next(edit state, policy, runner, monotonic_now)
  next_batch =
    deal.map(dealt => Batch { id: dealt.batch, run: dealt.run, heard_at: now, progressed_at: now })
  losses.complete(edit state, loss, next_batch)

  // For the right build, and the next step. A run that has a held test can't have finished.
  prove if deal is some(dealt) {
    state.trials.row((dealt.run, dealt.tests[0]))?.hold is not none
  }

  // For the claims on doubt, repeats and unsteadiness, which `deal_next` gives for `judged`.
  prove if deal is some(dealt) { dealt.has_same_takers(runner, judged, state) }

  deal
}

// Whether the two states agree on the runs, tests and batches that decide who else could take the
// deal's tests.
spec fn Deal.has_same_takers(self, runner: Name, before: State, after: State) -> Bool {
  after.runs.row(@run) == before.runs.row(@run)
    and (every other: Name {
      other == runner or after.batch_of(other) == before.batch_of(other)
    })
    and every test in @tests {
      before.trials.row((@run, test)) is some(was)
        and after.trials.row((@run, test)) is some(trial)
        and trial.answers == was.answers
        and trial.checked_runner() == was.checked_runner()
        and trial.losses == was.losses
    }
}

spec fn Deal.has(self, key: TrialKey) -> Bool { key.0 == @run and @tests.has(key.1) }

spec fn Deal.is_held_by(self, runner: Name, state: State) -> Bool {
  state.runs.row(@run) is some(run) and run.is_open_to(runner) and every test in @tests {
    state.trials.row((@run, test))?.hold is some(hold)
      and hold.runner == runner
      and hold.place.batch == @batch
      and run.name_of(hold.build) == @build
  }
}

// Whether the deal's tests had no runner, and nothing but their holds has changed in the table.
spec fn Deal.is_only_edit(self, before: State, after: State) -> Bool {
  every key: TrialKey {
    if @has(key) {
      before.trials.row(key) is some(was)
        and after.trials.row(key) is some(trial)
        and was.hold is none
        and trial.has_record_of(was)
        and trial.losses == was.losses
    } else {
      identical(after.trials.row(key), before.trials.row(key))
    }
  }
}

fn deal_next(edit state: State, policy: Policy, runner: Name, now: MonotonicTime) -> Deal? {
  claim match result {
    some(deal) => deal.is_held_by(runner, state)
      and deal.is_only_edit(old state, state)
      and deal.batch == old state.batches_dealt + 1
      and identical(state, State { ..old state, trials: state.trials, batches_dealt: deal.batch })
    none => identical(state, old state)
  }

  claim if result is some(deal) {
    not deal.tests.is_empty() and every test in deal.tests {
      not eligibility.must_leave_check(old state, policy, runner, (deal.run, test), now)
        and not eligibility.must_leave_repeat(old state, policy, runner, (deal.run, test), now)
        and not eligibility.must_leave_twice_lost(old state, policy, runner, (deal.run, test), now)
    }
  }

  for (name, run) in state.runs.all_by(it => it.active).to_list() {
    if not run.is_open_to(runner) { continue }
    candidate = Candidate(state, policy, name, runner, now)
    lane = first_lane_for(state, policy, candidate, now) else continue
    budget = policy.batch_ms(state.trials.sum_by(it => it.queued_ms, name))
    build = if lane.is_for_previous_build() { run.previous_build } else { run.build }
    state.batches_dealt += 1
    var deal = Deal { batch: state.batches_dealt, run: name, build }

    fill(edit state, edit deal, runner, lane, budget, proof_only(old state))

    // A batch of repeats takes no first tries while its runner has anything more urgent to do.
    has_urgent_work = lane.need is :repeat(_)
      and first_lane_for(state, policy, candidate, now) != Lane.first_tries()
    if not lane.is_for_previous_build() and not lane.is_isolated() and not has_urgent_work {
      fill(edit state, edit deal, runner, Lane.first_tries(), budget, proof_only(old state))
    }

    if deal.tests.is_empty() { panic("a lane that's found has a test") }
    return deal
  }

  none
}

// Keeps adding the lane's longest test that fits. The first is added even if it doesn't fit.
fn fill(
  edit state: State,
  edit deal: Deal,
  runner: Name,
  lane: Lane,
  budget: Int,
  start: ProofOnly<State>,
) {
  proved require deal.is_only_edit(start, state)
  proved require deal.is_held_by(runner, state)
  proved require state.runs.row(deal.run) is some(run) and deal.build == run.name_of(lane.build())
  claim deal.is_held_by(runner, state) and deal.is_only_edit(start, state)
  claim identical(deal, Deal { ..old deal, tests: deal.tests, estimate: deal.estimate })
  claim identical(state, State { ..old state, trials: state.trials })
  claim every test in deal.tests {
    (old deal).tests.has(test)
      or (start.trials.row((deal.run, test)) is some(was) and lane.suits(was))
  }

  max_size = if lane.is_isolated() { 1 } else { max_batch_size }
  while deal.tests.size < max_size {
    room = if deal.tests.is_empty() { trials.max_millis } else { budget - deal.estimate }
    (key, trial) = longest_within(state, deal.run, lane, room) else return
    place = Place { batch: deal.batch, position: deal.tests.size }
    state.update_trial(key, queued => queued.hand_to(runner, place))
    deal.tests.push(key.1)
    deal.estimate += trial.estimate
  }
}

fn longest_within(state: State, run: Name, lane: Lane, room: Int) -> (TrialKey, Trial)? {
  claim if result is some((key, trial)) {
    key.0 == run and identical(state.trials.row(key), some(trial))
  }

  claim if result is some((_, trial)) { trial.is_queued() }
  claim if result is some((_, trial)) { lane.suits(trial) }

  var fitting =
    state.trials.all_by(it => it.queue).under(lane.key(run)).from(lane.queue_key(run, room))
  row = try fitting.next()
  found = (row.key(), row.value())
  prove Lane.of(found.1) == lane
  found
}

// Finds the most urgent lane that this runner may take tests from. It steps over a whole lane at
// once, since a faulty runner may have a great many results waiting for others to check.
fn first_lane_for(state: State, policy: Policy, candidate: Candidate, now: MonotonicTime) -> Lane? {
  proved require candidate.is_up_to_date(state, policy, now)
  claim if result is some(lane) {
    eligibility.allows(state, policy, candidate.run, candidate.runner, lane, now)
  }

  var skipped: LaneKey? = none
  loop {
    var waiting = state.trials.all_by(it => it.queue).under(candidate.run).after(skipped)
    lane = Lane.of_key((try waiting.next()).walk_key())
    if candidate.may_take(lane, state, policy, now) { return lane }
    skipped = lane.key(candidate.run)
  }
}
