// Starts and stops the built server, whose path is in PROGRAM.
import exec
import io
import net

// Not the default, since the scripts in slow/ run in the project's folder.
const data_folder: Path = "script-data"

pub data Setup {
  port: net.Port,
  runners: List<Setting>,  // A child's settings have to be built from literals.
  memory: Setting? = none,
  flags: Text = "",
}

pub type Server { setup: Setup, process: exec.Child }

// Returns once it's listening. It has whatever data the last one left.
pub fn Server.start(setup: Setup) -> Server {
  program = Env.get("PROGRAM") else panic("PROGRAM isn't set")
  flags = "--listen 127.0.0.1:{setup.port} --data {data_folder} {setup.flags}"
  command = exec.any_program(program, flags.words().map(word => Text(word)))
  options = exec.Start { output: :pipe, error: :inherit, settings: setup.environment() }
  :started(process) = exec.start(command, options) else panic("the server didn't start")
  if Exec.stream(process, :output)?.next() is none { panic("the server didn't start") }
  Server { setup, process }
}

// Kills it and starts it again, with another memory limit if one is given.
pub fn Server.restart(edit self, memory: Setting? = none) {
  _ = exec.stop(@process, :kill, 10s)
  if memory is not none { @setup.memory = memory }
  self = Server.start(@setup)
}

pub fn Server.stop(self) {
  if exec.stop(@process, :term, 10s) is not :exited(0) { panic("the server didn't stop cleanly") }
}

// Leaves the next server to start with nothing.
pub fn remove_data() { io.remove_tree(data_folder) }

fn Setup.environment(self) -> List<exec.EnvVar> {
  var tokens: Setting = "{@runners[0]}:secret-token-of-{@runners[0]}"
  for name in @runners[1..] { tokens = "{tokens},{name}:secret-token-of-{name}" }

  var variables: List<exec.EnvVar> = [
    exec.EnvVar { name: "TEAM_TOKENS", value: "lead:secret-token-of-team" },
    exec.EnvVar { name: "RUNNER_TOKENS", value: tokens },
  ]
  if @memory is some(limit) {
    variables.push(exec.EnvVar { name: "STET_MEMORY", value: limit })
  }

  variables
}

// Up to 100 runners' names, from r00 on, each with `padding` at its end.
pub fn numbered_runners(count: Size, padding: Literal = "") -> List<Setting> {
  digits: [Literal] = ["0", "1", "2", "3", "4", "5", "6", "7", "8", "9"]
  var names = List<Setting>()
  for i in 0..count { names.push("r{digits[i / 10]}{digits[i % 10]}{padding}") }
  names
}
