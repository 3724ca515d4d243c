// Takes large suites through a fresh server whose runners all work at once, and pass every test.
import net
import random
import tasks
import ./client { as_client }
import ./runner { answer, fetch }
import ./server { numbered_runners, remove_data, Server, Setup }
import ./team { fill_memory, load, start, status_of, stop_and_drop, Suite }

// This makes a name of three letters as long as a name may be.
pub const longest: Literal = "yyyyyyyyyyyyyyyyyyyyyyyyyyyyyyyyyyyyyyyyyyyyyyyyyyyyyyyyyyyyy"

// The store saves memory on what neighboring names have in common, so their shape matters.
pub type Shape = same_end | same_start | unlike

pub data Pool {
  port: net.Port,
  memory: Literal,
  name_size: Size,
  shape: Shape = :same_end,
  runners: Size = 20,
  runner_padding: Literal = "",
  run: Text = "n",
  tests_per_add: Size = 1_000,
  batch_time: Duration = 1m,
  has_varied_times: Bool = false,
}

fn Pool.runner_names(self) -> List<Setting> { numbered_runners(@runners, @runner_padding) }

pub fn Pool.with_server<T: Owned, E>(self, action: fn() -> T fails E) -> T {
  flags = "--batch-time {@batch_time}"
  server = Server.start(Setup { port: @port, runners: @runner_names(), memory: "{@memory}", flags })
  outcome = action()
  server.stop()
  remove_data()
  outcome
}

fn test_name(shape: Shape, name_size: Size, number: Size) -> Text {
  match shape {
    :same_end => "{number.zero_pad(7)}/".pad_end(name_size, 'x')
    :same_start => "/{number.zero_pad(7)}".pad_start(name_size, 'x')
    :unlike => {
      var name = "", rng = random.new(u64(number))
      while name.size < name_size { name.add(rng.below(1 << 32).hex(8)) }
      name.first_bytes(name_size)
    }
  }
}

fn Pool.suite(self) -> Suite {
  Suite { run: @run, test_name: test_name(@shape, @name_size, _), tests_per_add: @tests_per_add }
}

// Expects a fresh server to take at least this many tests, and to finish all that it takes.
pub fn Pool.finish_largest(self, at_least: Size) {
  @with_server(() => {
    size = fill_memory(@port, @suite())
    Console.print("{@memory} takes {size} tests with {@shape.name} names of {@name_size} bytes")
    if size < at_least { panic("that's too few") }
    @finish(size)
  })
}

// Starts the run, and expects it to finish with no request refused.
fn Pool.finish(self, size: Size) {
  start(@port, @run)
  _ = tasks.map_index(@runners, i => {
    @work(@runner_names()[i], seed: u64(i)) catch e { panic("a runner lost the server: {e}") }
  })

  status = status_of(@port, @run)
  if not status.starts_with("OK finished tests={size} expected={size} ") {
    panic("the run didn't finish: {status}")
  }
}

// Nine tenths of what a fresh server takes.
pub fn Pool.nightly_size(self) -> Size { @with_server(() => fill_memory(@port, @suite())) * 9 / 10 }

// Expects a suite to be taken and to finish, and then drops it.
pub fn Pool.play_night(self, size: Size, first: Size = 0) {
  Console.print("{@memory} is given {size} tests with {@shape.name} names of {@name_size} bytes")
  load(@port, @suite(), size, first)
  @finish(size)
  stop_and_drop(@port, @run)
}

// Each batch's results are sent together.
fn Pool.work(self, name: Str, seed: u64) {
  var rng = random.new(seed)
  as_client(@port, name, connection => {
    while fetch(edit connection) is some(batch) {
      answer(
        edit connection,
        batch,
        _ => ("pass", if @has_varied_times { rng.below(10_000) } else { 5_000 }),
        at_once: batch.tests.size,
      )
    }
  })
}
