// A run's queue is an index of its trials, so it can't disagree with them. It's divided into lanes,
// which are dealt in their order.
import ./names { Name }
import ./trials { Build, Trial }

// One loss is probably the machine's fault. After this many, the test may be what kills machines.
const losses_to_isolate = 2

pub data Lane {
  // Zero unless the tests are isolated, and then dealt last and alone so that they hold up no
  // other.
  losses: Int = 0,

  // How many of the first three answers are still needed. So repeats come first, and checks come
  // before first tries, since they're what exposes a faulty runner.
  answers_left: Int = 3,

  // The runner whose results these checks are of, or that these repeats are kept for. Else empty.
  runner: Text = "",
}

// A key of the queue spells its lane out, since a proof can't follow a record that's inside a key.
pub type LaneKey = (Name, Int, Int, Text)
pub type QueueKey = (Name, Int, Int, Text, Int)

pub fn Lane.key(self, run: Name) -> LaneKey { (run, @losses, @answers_left, @runner) }

// Where a test with this estimate stands in the queue. The longest come first.
pub fn Lane.queue_key(self, run: Name, estimate: Int) -> QueueKey {
  (run, @losses, @answers_left, @runner, -estimate)
}

pub fn Lane.of_key(key: QueueKey) -> Lane {
  (_, losses, answers_left, runner, _) = key
  Lane { losses, answers_left, runner }
}

pub fn Lane.first_tries() -> Lane { Lane {} }

pub fn Lane.of(trial: Trial) -> Lane {
  claim result.suits(trial)

  Lane {
    losses: if trial.losses >= losses_to_isolate { trial.losses } else { 0 },
    answers_left: max(3 - trial.answers.size, 0),
    runner: trial.keeper() else trial.checked_runner() else "",
  }
}

// Whether the rules on checks let the runner take the lane's tests. A check is left to those that
// are preferred to it, unless it's their own result that's being checked.
pub fn Lane.is_open_to(self, runner: Name, preferred: [Name]) -> Bool {
  is_check = 0 < @answers_left < 3
  not is_check or (runner != @runner and preferred.all(other => other == @runner))
}

// Whether its tests have been lost twice, and one of these steady runners could take them. Doubt
// makes no difference, since it only ever leaves a check to another that's steady.
pub fn Lane.is_left_to(self, steadier: [Name]) -> Bool {
  @is_isolated() and steadier.any(other => @is_open_to(other, preferred: []))
}

// The runner that the lane is kept for, if its tests are repeats.
pub fn Lane.keeper(self) -> Name? {
  if @answers_left == 0 { Name.of(@runner) } else { none }
}

pub fn Lane.is_isolated(self) -> Bool { @losses > 0 }

pub fn Lane.is_for_previous_build(self) -> Bool { @answers_left == 1 }

// Whether the trial needs the answer that this lane is for, names the same runner, and is as
// isolated.
pub spec fn Lane.suits(self, trial: Trial) -> Bool {
  @answers_left == max(3 - trial.answers.size, 0)
    and @keeper() == trial.keeper()
    and @is_isolated() == (trial.losses >= 2)
    and if trial.checked_runner() is some(first) { @runner == first } else { true }
}

pub spec fn Lane.build(self) -> Build {
  if @answers_left == 1 { :previous } else { :current }
}
