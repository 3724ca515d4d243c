// The work that no client asks for. It's all found from the saved State, so a restart resumes it.
import error
import tasks
import server/rules
import ./leases
import ./losses
import ./memory
import ./names { Name }
import ./policy { Policy }
import ./rejection { Rejection }
import ./runs
import ./state { database, State }
import ./suspects

const check_interval = 1s

type Chore = expire(runner: Name, is_hung: Bool) | restart_lease(runner: Name) | withdraw(run: Name)

pub fn run(policy: Policy) {
  started = Clock.monotonic()
  _ = tasks.all(
    () => repeat(() => catch_up(policy, uptime: Clock.monotonic() - started)),

    // The other chores may be failing for lack of the memory that this frees, so it can't wait for
    // them.
    () => repeat(() => finish_drops(policy)),
  )
}

fn repeat(chore: fn() fails error.Error | Rejection) {
  while tasks.sleep(check_interval) is :woke {
    tasks.isolated(() => chore()) catch e {
      Log.line("a chore failed, and will be tried again: {e}")
    }
  }
}

// Each chore is a change of its own, so clients are served in between.
fn catch_up(policy: Policy, uptime: Duration) {
  while next_chore(database.state(), policy, uptime, Clock.now()) is not none {
    was_due = database.change(rules.no_caller(), (state, tx) => {
      tx.allow_when_full()  // A run can't be dropped to make room until its chores are done.
      match next_chore(state, policy, uptime, tx.now) else return false {
        :expire(runner, is_hung) => {
          losses.expire(edit state, policy, runner)
          if is_hung {
            tx.log_after_commit("the test time of {runner} ran out")
          } else {
            tx.log_after_commit("the lease of {runner} ran out")
          }
        }
        :restart_lease(runner) => leases.restart_lease(edit state, runner, tx.now)
        :withdraw(run) => suspects.withdraw_some(edit state, policy, run)
      }

      true
    })

    // A change's time may be up to a minute ahead of the clock, so the two can go on disagreeing.
    if not was_due { return }
  }
}

fn next_chore(state: State, policy: Policy, uptime: Duration, now: Moment) -> Chore? {
  claim if result is some(:withdraw(run)) { state.phase_of(run) is some(:running | :stopping) }

  // Runners can't be heard while the server is down, so each gets a whole lease after it starts.
  // A test that began since then needs no such allowance.
  ends_leases = uptime > policy.lease
  if ends_leases and leases.overdue_runner(state, policy, now) is some(runner) {
    return :expire(runner, is_hung: false)
  }

  since = if ends_leases { none } else { some(now - uptime) }
  if leases.hung_runner(state, policy, since, now) is some(runner) {
    return :expire(runner, is_hung: true)
  }

  if leases.runner_heard_after(state, now) is some(runner) { return :restart_lease(runner) }

  for run in state.runs.all_by(it => it.active).keys() {
    if state.phase_of(run) == :dropping { continue }
    if state.runner_to_withdraw(run) is not none { return :withdraw(run) }
  }

  none
}

fn finish_drops(policy: Policy) {
  while next_to_drop(database.state()) is not none {
    drop_policy = memory.policy_for_drop(policy)
    database.change(rules.no_caller(), (state, tx) => {
      tx.allow_when_full()
      runs.drop_some(edit state, drop_policy, next_to_drop(state) else return)
    })
  }
}

fn next_to_drop(state: State) -> Name? {
  claim if result is some(run) { state.phase_of(run) == :dropping }

  state.runs.all_by(it => it.active).keys().first_where(run => state.phase_of(run) == :dropping)
}
