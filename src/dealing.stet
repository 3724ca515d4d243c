// Deals batches of tests to runners, and takes back the tests that they leave unanswered.
import ./lanes { Lane }
import ./names { Name, TestName }
import ./policy { Policy }
import ./rejection { Rejection }
import ./state { Batch, State, TrialKey }
import ./trials { Place, Trial }

const max_batch_size = 500

// A batch as its runner sees it. It isn't told what's expected, or that it's checking a result.
pub data Deal { batch: Int, run: Name, build: Name, tests: List<TestName> = [], estimate: Int = 0 }

// Deals from the oldest run that has work for this runner. A runner has one batch at a time, so
// asking for another gives up the rest of its last.
pub fn fetch(edit state: State, policy: Policy, runner: Name, now: Moment) -> Deal? {
  last_batch = state.batch_of(runner)

  // Deal first, or a machine that keeps restarting would always win its own tests back.
  deal = deal_next(edit state, policy, runner)
  if last_batch is some(batch) { abandon(edit state, batch) }

  next_batch = deal.map(dealt => Batch { id: dealt.batch, run: dealt.run, heard_at: now })
  if next_batch != last_batch { state.set_batch(runner, next_batch) }
  deal
}

fn deal_next(edit state: State, policy: Policy, runner: Name) -> Deal? {
  for name in state.runs.all_by(it => it.active).keys() {
    run = state.run(name)
    if run.phase is not :running or run.set_aside.has(runner) { continue }
    lane = first_lane_for(state, name, runner) else continue
    budget = policy.batch_ms(state.trials.sum_by(it => it.queued_ms, name))
    build = if lane.is_for_previous_build() { run.previous_build } else { run.build }
    state.batches_dealt += 1
    var deal = Deal { batch: state.batches_dealt, run: name, build }

    fill(edit state, edit deal, runner, lane, budget)
    if not lane.is_for_previous_build() and not lane.is_isolated() {
      fill(edit state, edit deal, runner, Lane.first_tries(), budget)
    }

    return deal
  }

  none
}

// Keeps adding the lane's longest test that fits. The first is added even if it doesn't fit.
fn fill(edit state: State, edit deal: Deal, runner: Name, lane: Lane, budget: Int) {
  max_size = if lane.is_isolated() { 1 } else { max_batch_size }
  while deal.tests.size < max_size {
    room = if deal.tests.is_empty() { trials.max_millis } else { budget - deal.estimate }
    (key, trial) = longest_within(state, deal.run, lane, room) else return
    place = Place { batch: deal.batch, position: deal.tests.size }
    state.update_trial(key, queued => queued.hand_to(runner, place))
    deal.tests.push(key.1)
    deal.estimate += trial.estimate
  }
}

fn longest_within(state: State, run: Name, lane: Lane, room: Int) -> (TrialKey, Trial)? {
  var fitting = state.trials.all_by(it => it.queue).under((run, lane)).from((run, lane, -room))
  fitting.next().map(row => (row.key(), row.value()))
}

// Finds the most urgent lane that this runner may take tests from. It steps over a whole lane at
// once, since a faulty runner may have a great many results waiting for others to check.
fn first_lane_for(state: State, run: Name, runner: Name) -> Lane? {
  var skipped: (Name, Lane)? = none
  loop {
    var waiting = state.trials.all_by(it => it.queue).under(run).after(skipped)
    (_, lane, _) = (try waiting.next()).walk_key()
    if lane.not_for != runner { return lane }
    skipped = (run, lane)
  }
}

// ## Leases

// Notes that the runner is still at work on the batch with this id, and returns the batch's run.
pub fn renew(edit state: State, runner: Name, id: Int, now: Moment) -> Name {
  batch = state.batch_of(runner) else fail Rejection.expired
  if batch.id != id or state.phase_of(batch.run) != :running { fail Rejection.expired }
  state.set_batch(runner, Batch { ..batch, heard_at: now })
  batch.run
}

// Finds a runner that has a batch, and has been silent for longer than a lease.
pub fn overdue_runner(state: State, policy: Policy, now: Moment) -> Name? {
  var by_silence = state.runners.all_by(it => it.heard_at)
  quietest = try by_silence.next()
  if now - quietest.walk_key() > policy.lease { quietest.key() } else { none }
}

pub fn take_back(edit state: State, runner: Name) {
  abandon(edit state, state.batch_of(runner) else return)
  state.set_batch(runner, none)
}

// Puts a batch's unanswered tests back in the queue. Runners go through a batch in order, so the
// first of those is the one that was running.
fn abandon(edit state: State, batch: Batch) {
  if state.phase_of(batch.run) != :running { return }
  for index, key in state.trials.all_by(it => it.held).under(batch.id).keys() {
    state.update_trial(key, trial => {
      trial.release()
      if index == 0 { trial.count_loss() }
    })
  }
}
