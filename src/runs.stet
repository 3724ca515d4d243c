// What the team does to a run. Each function edits a draft of the State, which is discarded if it
// fails.
import ./names { Name }
import ./rejection { Rejection }
import ./state { Run, State }

pub fn create(edit state: State, name: Name, build: Name, previous_build: Name) {
  if state.runs.has(name) { fail Rejection.exists }
  state.runs.insert(name, Run { build, previous_build })
}
