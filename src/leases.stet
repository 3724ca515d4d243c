// Times each batch's lease, and the test that its runner is on. losses.stet ends a batch whose time
// has run out.
import ./names { Name }
import ./policy { Policy }
import ./rejection { Rejection }
import ./state { State }

// What a runner sent. Either keeps its lease, but only a result shows that it hasn't hung.
pub type Sign = heartbeat | progress

// Notes that the runner is still at work on the batch with this id, and returns the batch's run.
pub fn renew(edit state: State, runner: Name, id: Int, sign: Sign, now: Moment) -> Name {
  claim if has_batch(old state, runner, id) { succeeds } else { fails Rejection.expired }

  batch = state.batch_of(runner) else fail Rejection.expired
  is_open = state.runs.get(batch.run) is some(run) and run.is_open_to(runner)
  if batch.id != id or not is_open { fail Rejection.expired }
  var renewed = batch.renewed(now)
  if sign is :progress { renewed.progressed_at = now }
  state.set_batch(runner, renewed)
  batch.run
}

// Whether the batch with this id is the runner's, and its run still takes that runner's results.
pub spec fn has_batch(state: State, runner: Name, id: Int) -> Bool {
  state.batch_of(runner) is some(batch)
    and batch.id == id
    and state.phase_of(batch.run) == :running
    and not state.has_set_aside(batch.run, runner)
}

// Finds a runner that has a batch, and has been silent for longer than a lease.
pub fn overdue_runner(state: State, policy: Policy, now: Moment) -> Name? {
  var by_silence = state.runners.all_by(it => it.heard_at)
  quietest = try by_silence.next()
  if now - quietest.walk_key() > policy.lease { quietest.key() } else { none }
}

// Finds a runner that has been on one test for too long, and began it after `since` if that's
// given.
pub fn hung_runner(state: State, policy: Policy, since: Moment?, now: Moment) -> Name? {
  var by_start = state.runners.all_by(it => it.test_start).after(since)
  slowest = try by_start.next()
  if now - slowest.walk_key() > policy.test_time { slowest.key() } else { none }
}

// Finds a runner that seems to have been heard in the future, since the clock has been set back.
pub fn runner_heard_after(state: State, now: Moment) -> Name? {
  var later = state.runners.all_by(it => it.heard_at).after(now)
  later.next().map(row => row.key())
}

pub fn restart_lease(edit state: State, runner: Name, now: Moment) {
  batch = state.batch_of(runner) else panic("a runner with a lease has a batch")
  state.set_batch(runner, batch.renewed(now))
}
