// Deals batches of tests to runners, and takes back the tests that they leave unanswered.
import ./names { Name, TestName }
import ./rejection { Rejection }
import ./state { Batch, Lane, Runner, State }
import ./trials { Place }

const max_batch_size = 500

// A batch as its runner sees it. It isn't told what's expected, or that it's checking a result.
pub data Deal { batch: Int, run: Name, build: Name, tests: List<TestName> }

// Deals from the oldest run that has work for this runner. A runner has one batch at a time, so
// asking for another gives up the rest of its last.
pub fn fetch(edit state: State, runner: Name) -> Deal? {
  last_batch = state.batch_of(runner)

  // Deal first, or a machine that keeps restarting would always win its own tests back.
  deal = deal_next(edit state, runner)
  if last_batch is some(batch) { release(edit state, batch) }

  next_batch = deal.map(dealt => Batch { id: dealt.batch, run: dealt.run })
  if next_batch != last_batch { state.runners.put(runner, Runner { batch: next_batch }) }
  deal
}

fn deal_next(edit state: State, runner: Name) -> Deal? {
  for name in state.runs.all_by(it => it.running).keys() {
    lane = first_lane_for(state, name, runner) else continue
    run = state.run(name)
    state.batches_dealt += 1
    batch = state.batches_dealt

    tests = state.trials
      .all_with_key(it => it.queue, (name, lane.rank, lane.not_for))
      .limit(max_batch_size)
      .map(row => row.key().1)
    for position, test in tests {
      state.update_trial((name, test), trial => trial.hand_to(runner, Place { batch, position }))
    }

    build = if lane.is_for_previous_build() { run.previous_build } else { run.build }
    return Deal { batch, run: name, build, tests }
  }

  none
}

// Finds the most urgent lane that this runner may take tests from. It steps over a whole lane at
// once, since a faulty runner may have a great many results waiting for others to check.
fn first_lane_for(state: State, run: Name, runner: Name) -> Lane? {
  var skipped: (Name, Int, Text)? = none
  loop {
    var waiting = state.trials.all_by(it => it.queue).under(run).after(skipped)
    lane = Lane.of((try waiting.next()).value())
    if lane.not_for != runner { return lane }
    skipped = (run, lane.rank, lane.not_for)
  }
}

// Returns the batch with this id, if the runner still has it.
pub fn current_batch(state: State, runner: Name, id: Int) -> Batch {
  batch = state.batch_of(runner) else fail Rejection.expired
  if batch.id != id or state.phase_of(batch.run) != :running { fail Rejection.expired }
  batch
}

// Puts a batch's unanswered tests back in the queue.
fn release(edit state: State, batch: Batch) {
  if state.phase_of(batch.run) != :running { return }
  for key in state.trials.all_by(it => it.held).under(batch.id).keys() {
    state.update_trial(key, trial => trial.release())
  }
}
