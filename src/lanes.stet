// A run's queue is an index of its trials, so it can't disagree with them. It's divided into lanes,
// which are dealt in their order.
import ./names { Name }
import ./trials { Build, Trial }

// One loss is probably the machine's fault. After this many, the test may be what kills machines.
const losses_to_isolate = 2

// The answer that a test is waiting for.
pub type Need =
  | first_try
  | check(first_runner: Name, build: Build)  // That runner mustn't take it.
  | repeat(second_runner: Name)              // It's kept for that runner.

pub data Lane {
  need: Need,

  // Zero unless the tests are isolated, and then dealt last and alone so that they hold up no
  // other.
  losses: Int = 0,
}

pub fn Lane.first_tries() -> Lane { Lane { need: :first_try } }

pub fn Lane.of(trial: Trial) -> Lane {
  claim result.suits(trial)

  need: Need = match trial.answers[..] {
    [] => :first_try
    [first] => :check(first.runner, :current)
    [first, _] => :check(first.runner, :previous)
    [_, second, _, ..] => :repeat(second.runner)
  }

  Lane { need, losses: if trial.losses >= losses_to_isolate { trial.losses } else { 0 } }
}

pub fn Lane.is_isolated(self) -> Bool { @losses > 0 }

pub fn Lane.is_for_previous_build(self) -> Bool { @need is :check(_, :previous) }

// Whether the trial needs the answer that this lane is for, names the same runner, and is as
// isolated.
pub spec fn Lane.suits(self, trial: Trial) -> Bool {
  @is_isolated() == (trial.losses >= 2) and match @need {
    :first_try => trial.answers.is_empty()
    :check(first_runner, build) => trial.answers.size == (if build is :current { 1 } else { 2 })
      and trial.checked_runner() == first_runner
    :repeat(second_runner) => trial.keeper() == second_runner
  }
}

pub spec fn Lane.build(self) -> Build {
  if @need is :check(_, build) { build } else { :current }
}

// ## Keys of the queue

// A key spells its lane out, since a proof can't follow a record that's inside a key. It has the
// run, the losses, how many of the first three answers are still needed, and any runner that the
// need names. So repeats come first, and checks come before first tries, since they're what exposes
// a faulty runner.
pub type LaneKey = (Name, Int, Int, Text)
pub type QueueKey = (Name, Int, Int, Text, Int)

pub fn Lane.key(self, run: Name) -> LaneKey {
  match @need {
    :repeat(second_runner) => (run, @losses, 0, second_runner)
    :check(first_runner, :previous) => (run, @losses, 1, first_runner)
    :check(first_runner, :current) => (run, @losses, 2, first_runner)
    :first_try => (run, @losses, 3, "")
  }
}

// Where a test with this estimate stands in the queue. The longest come first.
pub fn Lane.queue_key(self, run: Name, estimate: Int) -> QueueKey {
  (name, losses, answers_left, runner) = @key(run)
  (name, losses, answers_left, runner, -estimate)
}

pub fn Lane.of_key(key: QueueKey) -> Lane {
  (_, losses, answers_left, text, _) = key
  if answers_left == 3 { return Lane { need: :first_try, losses } }

  runner = Name.of(text) else panic("a lane of checks or repeats names a runner")
  need: Need = match answers_left {
    0 => :repeat(runner)
    1 => :check(runner, :previous)
    else => :check(runner, :current)
  }

  Lane { need, losses }
}
