const runners: List<Name> = ["ann", "bo", "cy"]
const place = Place { batch: 1, position: 0 }

// A trial that ann, bo and cy have answered in turn, and that bo has then repeated.
fn answered(expected: Outcome, outcomes: [Outcome], repeats: Repeats = 0) -> Trial {
  var trial = Trial(expected, 10, repeats)
  for step, outcome in outcomes {
    trial.hand_to(runners.get(step) else "bo", place)
    trial.answer(0, outcome, 10)
  }

  trial
}

fn label_after(expected: Outcome, outcomes: [Outcome]) -> Label {
  answered(expected, outcomes).label()
}

test label_after {
  :pass, []                        => :unfinished
  :pass, [:pass]                   => :expected
  :fail, [:fail]                   => :expected
  :pass, [:fail]                   => :unfinished
  :pass, [:fail, :fail]            => :unfinished
  :pass, [:fail, :pass]            => :unfinished
  :pass, [:fail, :fail, :pass]     => :regression
  :pass, [:crash, :timeout, :pass] => :regression
  :fail, [:crash, :crash, :pass]   => :regression
  :pass, [:lost, :crash, :pass]    => :regression
  :pass, [:lost, :lost, :lost]     => :already_failing
  :pass, [:fail, :pass, :pass]     => :flaky
  :pass, [:fail, :pass, :fail]     => :flaky
  :fail, [:crash, :fail, :pass]    => :flaky
  :fail, [:pass, :crash, :pass]    => :flaky
  :fail, [:crash, :pass, :pass]    => :flaky
  :pass, [:fail, :fail, :error]    => :already_failing
  :fail, [:crash, :crash, :fail]   => :already_failing
  :fail, [:pass, :pass, :fail]     => :unexpected_pass
}

test "an unexpected result goes to a different runner, and then to the previous build" {
  once = answered(:pass, [:fail])
  expect once.next_build() == :current and not once.may_go_to("ann") and once.may_go_to("bo")

  twice = answered(:pass, [:fail, each(Outcome.all)])
  expect twice.next_build() == :previous and not twice.may_go_to("ann") and twice.may_go_to("bo")
}

test "a test that's held or finished goes to nobody" {
  var held = Trial(:pass, 10)
  held.hand_to("ann", place)
  for trial in [held, answered(:pass, [:pass]), answered(:pass, [:fail, :fail, :pass])] {
    expect not trial.may_go_to("di")
  }
}

fn blamed_after(expected: Outcome, outcomes: [Outcome]) -> Name? {
  answered(expected, outcomes).strike()?.runner
}

test blamed_after {
  :pass, [:fail, :pass, :pass] => "ann"
  :fail, [:pass, :fail, :fail] => "ann"
  :pass, [:fail, :pass]        => none
  :pass, [:fail, :pass, :fail] => none
  :pass, [:fail, :fail, :pass] => none
}

test "withdrawing an answer asks its question again" {
  step = each(0..3)
  var trial = answered(:pass, [:fail, :fail, :pass])
  trial.withdraw(runners[step])
  expect trial.answers.map(answer => answer.runner) == runners[..step] and trial.is_queued()
}

// ## Repeats

fn label_with_two_repeats(expected: Outcome, outcomes: [Outcome]) -> Label {
  answered(expected, outcomes, repeats: 2).label()
}

test label_with_two_repeats {
  :pass, [:pass]                                => :expected
  :pass, [:fail, :pass, :pass]                  => :flaky
  :fail, [:pass, :crash, :pass]                 => :flaky
  :pass, [:fail, :fail, :pass]                  => :unfinished
  :pass, [:fail, :fail, :pass, :fail]           => :unfinished
  :pass, [:fail, :fail, :pass, :fail, :crash]   => :regression
  :pass, [:fail, :fail, :fail, :timeout, :fail] => :already_failing
  :fail, [:pass, :pass, :fail, :pass, :pass]    => :unexpected_pass
  :pass, [:fail, :fail, :pass, :pass]           => :flaky
  :pass, [:fail, :fail, :fail, :fail, :pass]    => :flaky
  :fail, [:pass, :pass, :fail, :crash]          => :flaky
  :fail, [:crash, :crash, :fail, :fail]         => :flaky
  :fail, [:crash, :crash, :fail, :pass]         => :flaky
  :pass, [:lost, :fail, :pass]                  => :regression
  :pass, [:fail, :lost, :fail]                  => :already_failing
  :pass, [:fail, :fail, :lost]                  => :unfinished
  :pass, [:fail, :fail, :pass, :lost]           => :regression
  :fail, [:pass, :pass, :fail, :lost]           => :flaky
}

test "a repeat is for the current build, and isn't a check of the first runner" {
  trial = answered(:pass, [Outcome.fail, :fail, :pass, :fail][..each(3, 4)], repeats: 2)
  expect trial.next_build() == :current and trial.may_go_to(each(runners))
}

test "a repeat earns nobody a strike" {
  expect answered(:pass, [:fail, :fail, :pass, :pass], repeats: 2).strike() is none
}

test "withdrawing a repeat, or an answer before it, discards the repeats that follow" {
  var trial = answered(:pass, [:fail, :fail, :pass, :fail], repeats: 3)
  repeats: [(Name, Outcome)] = [("di", :fail), ("ann", :pass)]
  for (runner, outcome) in repeats {
    trial.hand_to(runner, place)
    trial.answer(0, outcome, 10)
  }

  expect trial.label() == :flaky
  suspects: [(Name, Size)] = [("ann", 0), ("bo", 1), ("cy", 2), ("di", 4)]
  (suspect, kept) = each(suspects)
  trial.withdraw(suspect)
  expect trial.answers.size == kept and trial.is_queued()
}
