// Takes large suites through a fresh server whose runners all work at once, and pass every test.
import net
import random
import tasks
import ./client { as_client, ask, expect_ok, read_line }
import ./server { numbered_runners, remove_data, Server, Setup }
import ./small_server { ask_as, drop, fetch }

// This makes a name of three letters as long as a name may be.
pub const longest: Literal = "yyyyyyyyyyyyyyyyyyyyyyyyyyyyyyyyyyyyyyyyyyyyyyyyyyyyyyyyyyyyy"

// The store saves memory on what neighboring names have in common, so their shape matters.
pub type Shape = same_end | same_start | unlike

pub data Pool {
  port: net.Port,
  memory: Literal,
  name_size: Size,
  shape: Shape = :same_end,
  runners: Size = 20,
  runner_padding: Literal = "",
  run: Text = "n",
  tests_per_add: Size = 1_000,
  batch_time: Duration = 1m,
  has_varied_times: Bool = false,
}

fn Pool.runner_names(self) -> List<Setting> { numbered_runners(@runners, @runner_padding) }

pub fn Pool.with_server<T: Owned, E>(self, action: fn() -> T fails E) -> T {
  flags = "--batch-time {@batch_time}"
  server = Server.start(Setup { port: @port, runners: @runner_names(), memory: "{@memory}", flags })
  outcome = action()
  server.stop()
  remove_data()
  outcome
}

fn Pool.test_name(self, number: Size) -> Text {
  match @shape {
    :same_end => "{number.zero_pad(7)}/".pad_end(@name_size, 'x')
    :same_start => "/{number.zero_pad(7)}".pad_start(@name_size, 'x')
    :unlike => {
      var name = "", rng = random.new(u64(number))
      while name.size < @name_size { name.add(rng.below(1 << 32).hex(8)) }
      name.first_bytes(@name_size)
    }
  }
}

// Creates the run, and adds tests until it has `size` or an ADD is refused. Returns how many it
// has. Their names are numbered from `first`.
pub fn Pool.load(self, size: Size = 5_000_000, first: Size = 0) -> Size {
  expect_ok(ask_as(@port, "team", "CREATE {@run} new old"))
  for done in 0..size by @tests_per_add {
    lines =
      List.filled_by(min(@tests_per_add, size - done), i => "pass {@test_name(first + done + i)}")
    reply = ask_as(@port, "team", "ADD {@run} {lines.size}\n{lines.join("\n")}")
    if reply == "ERR down" { return done }
    expect_ok(reply)
  }

  size
}

// Starts the run, and expects it to finish with no request refused.
pub fn Pool.finish(self, size: Size) {
  expect_ok(ask_as(@port, "team", "START {@run}"))
  _ = tasks.map_index(@runners, i => {
    @work(@runner_names()[i], seed: u64(i)) catch e { panic("a runner lost the server: {e}") }
  })

  status = ask_as(@port, "team", "STATUS {@run}")
  if not status.starts_with("OK finished tests={size} expected={size} ") {
    panic("the run didn't finish: {status}")
  }
}

// Nine tenths of what a fresh server takes.
pub fn Pool.nightly_size(self) -> Size { @with_server(() => @load()) * 9 / 10 }

// Expects a suite to be taken and to finish, and then drops it.
pub fn Pool.play_night(self, size: Size, first: Size = 0) {
  taken = @load(size, first)
  Console.print("{@memory} takes {taken} of {size} {@shape.name} names of {@name_size} bytes")
  if taken < size { panic("the suite was refused") }
  @finish(size)
  drop(@port, @run)
}

// Each batch's results are sent together.
fn Pool.work(self, name: Str, seed: u64) {
  var rng = random.new(seed)
  as_client(@port, name, runner => {
    while fetch(edit runner) is some((batch, tests)) {
      for test in tests {
        millis = if @has_varied_times { rng.below(10_000) } else { 5_000 }
        runner.send("RESULT {batch} pass {millis} {test}\n")
      }

      for _ in tests { expect_ok(read_line(edit runner)) }
    }
  })
}
