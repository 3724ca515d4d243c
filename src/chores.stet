// The work that no client asks for. It's all found from the saved State, so a restart resumes it.
import tasks
import server/rules
import ./dealing
import ./policy { Policy }
import ./state { database, State }

const check_interval = 1s

pub fn run(policy: Policy) {
  // Runners can't be heard while the server is down, so each gets a whole lease after it starts.
  if tasks.sleep(policy.lease) is not :woke { return }
  while tasks.sleep(check_interval) is :woke {
    while dealing.overdue_runner(database.state(), policy, Clock.now()) is not none {
      database.change(rules.no_caller(), (state, tx) => {
        if dealing.overdue_runner(state, policy, tx.now) is some(runner) {
          dealing.expire(edit state, runner)
          tx.log_after_commit("the lease of {runner} ran out")
        }
      }) catch e {
        Log.line("can't end a lease: {e}")
        break
      }
    }
  }
}
