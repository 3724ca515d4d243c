// A trial is one test within one run. It collects the answers that decide its label:
// 1. Any runner tries the test on the current build. If the outcome is as expected, that's all.
// 2. A different runner tries it on the current build.
// 3. Any runner but the first tries it on the previous build.
// 4. If the first two agreed, it's repeated on the current build, as often as its run asks.
import server/store
import ./names { Name }

pub type Outcome = pass | fail | crash | timeout | error | lost
pub type Build = current | previous

// An outcome that a client may name. Only the server says that a test was lost.
pub type GivenOutcome = Outcome where it is not :lost

pub const max_millis = 7 * 24 * 3_600_000  // a week

// How long a test takes.
pub type Millis = Int where 0 <= it <= max_millis

// How many more times a surprise is tried, once it has three answers.
pub type Repeats = Int where 0 <= it <= 10

pub type Label =
  | expected         // The first outcome was the expected one.
  | regression       // It failed on two runners, and passed on the previous build.
  | flaky            // The second runner, or a repeat, didn't bear out the first.
  | already_failing  // It failed on two runners, and didn't pass on the previous build either.
  | unexpected_pass  // It was expected to fail, and passed on two runners.
  | unfinished       // It needs another answer.

// `number` counts its runner's answers, so it shows how close together two of them were.
pub data Answer { runner: Name, number: Size, build: Build, outcome: Outcome, duration: Millis }

// The runner that has the test now, and the build that it was told to try.
pub data Hold { runner: Name, build: Build, place: Place }
pub data Place { batch: Int, position: Int }

pub type Trial {
  pub readonly expected: Outcome,
  pub readonly estimate: Millis,
  pub readonly answers: List<Answer> = [],
  pub readonly hold: Hold? = none,
  pub readonly losses: Size = 0,  // times that a runner vanished during it, since its last answer
  pub readonly repeats: Repeats = 0,
  pub readonly has_history: Bool = false,  // whether its duration was known when it was added
}
  claim @answers.size <= 3 + @repeats
  claim every step, answer in @answers { answer.build == build_for(step) }

  // **Redelivery.** A runner never checks its own result, and an expected one isn't checked.
  claim every step in 1..@answers.size {
    (step >= 3 or @answers[step].runner != @answers[0].runner) and @answers[0].outcome != @expected
  }
  claim if @hold is some(hold) {
    @answers.size < 3 + @repeats
      and hold.build == build_for(@answers.size)
      and if @answers.first() is some(first) {
        (@answers.size >= 3 or first.runner != hold.runner) and first.outcome != @expected
      } else {
        true
      }
  }

  // **Repeats.** None is dealt or answered after an answer that rules them out.
  claim every step, answer in @answers {
    if rules_out_repeats(answer, @answers[0], @expected) {
      @answers.size + (if @hold is none { 0 } else { 1 }) <= max(3, step + 1)
    }
  }

pub Trial is store.Row

fn build_for(step: Int) -> Build {
  if step == 2 { :previous } else { :current }
}

// Whether an answer fails to bear out the first. Two kinds of failure count as agreeing.
fn disagrees(answer: Answer, first: Answer, expected: Outcome) -> Bool {
  answer.build is :current
    and (answer.outcome == expected or (answer.outcome is :pass) != (first.outcome is :pass))
}

// A lost answer costs three machines, which is too many to spend again.
fn rules_out_repeats(answer: Answer, first: Answer, expected: Outcome) -> Bool {
  disagrees(answer, first, expected) or (answer.build is :current and answer.outcome is :lost)
}

pub fn Trial.new(
  expected: Outcome,
  estimate: Millis,
  repeats: Repeats = 0,
  has_history: Bool = false,
) -> Trial {
  Trial { expected, estimate, repeats, has_history }
}

// The build that the next answer has to come from, or none if the trial needs no more.
pub fn Trial.next_build(self) -> Build? {
  first = @answers.first() else return :current
  if first.outcome == @expected or @answers.size == 3 + @repeats { return none }
  if @is_repeating() and @answers.any(answer => rules_out_repeats(answer, first, @expected)) {
    return none
  }

  build_for(@answers.size)
}

// Whether any further answer would be a repeat.
pub fn Trial.is_repeating(self) -> Bool { @answers.size >= 3 }

// The runner whose result is being checked, and which mustn't be given the check.
pub fn Trial.checked_runner(self) -> Name? {
  if @is_repeating() { none } else { @answers.first()?.runner }
}

// The runner that a repeat is kept for. It's the second, where the test has already gone wrong.
pub spec fn Trial.keeper(self) -> Name? {
  if @is_repeating() { @answers[1].runner } else { none }
}

pub fn Trial.is_queued(self) -> Bool { @hold is none and @next_build() is not none }

pub fn Trial.may_go_to(self, runner: Name) -> Bool {
  @is_queued() and @checked_runner() != some(runner)
}

pub fn Trial.hand_to(edit self, runner: Name, place: Place) {
  require @may_go_to(runner)
  claim @hold?.runner == some(runner) and @answers == old @answers
  claim @hold?.build == (old self).next_build() and @hold?.place == some(place)

  @hold = Hold { runner, build: build_for(@answers.size), place }
}

pub fn Trial.release(edit self) {
  claim @hold is none and @answers == old @answers

  @hold = none
}

// Whether it's `was` with the same answers, though it may have another hold.
pub spec fn Trial.has_record_of(self, was: Trial) -> Bool {
  @has_terms_of(was) and @answers == was.answers
}

// Whether it's judged just as `was` is.
pub spec fn Trial.has_terms_of(self, was: Trial) -> Bool {
  @expected == was.expected and @repeats == was.repeats
}

pub fn Trial.count_loss(edit self) { @losses += 1 }

// Records the outcome as the answer of the runner that holds the test.
pub fn Trial.answer(edit self, number: Size, outcome: Outcome, duration: Millis) {
  require @hold is not none
  claim @hold is none and @answers.size == (old @answers).size + 1
  claim @answers[..@answers.size - 1] == old @answers
  claim @answers.last() is some(last)
    and last.outcome == outcome
    and some(last.runner) == (old @hold)?.runner
    and some(last.build) == (old @hold)?.build

  hold = @hold.take() else panic("it's required")
  @answers.push(Answer { runner: hold.runner, number, build: hold.build, outcome, duration })
  @losses = 0
}

// Whether it's `was` with one more answer, `lost`, from its holder and for the build it was told.
pub spec fn Trial.is_lost_from(self, was: Trial) -> Bool {
  @has_terms_of(was)
    and @hold is none
    and was.hold is some(hold)
    and @answers.last() is some(answer)
    and @answers == was.answers + [answer]
    and answer.runner == hold.runner
    and answer.build == hold.build
    and answer.outcome is :lost
    and answer.duration == was.estimate
}

// Removes the runner's answer, along with any later ones, which were only asked for because of it.
// A try that's under way is called off, since it may now be for the wrong build.
pub fn Trial.withdraw(edit self, runner: Name) {
  // **Withdrawal.** Nothing that the runner said is left, and the test is queued again.
  claim every answer in @answers { answer.runner != runner }
  claim if (old @answers).any(answer => answer.runner == runner) {
    @hold is none and @label() is :unfinished
  } else {
    identical(self, old self)
  }

  // The answers that came before its own are kept.
  claim @answers == (old @answers)[..@answers.size]
  claim @answers.size == (old @answers).size or (old @answers)[@answers.size].runner == runner

  step = @answers.find_where(answer => answer.runner == runner) else return
  @hold = none
  @answers.truncate(step)
}

// Whether it's `was`, back in the queue without one of its answers or any that came later.
pub spec fn Trial.is_cut_from(self, was: Trial) -> Bool {
  @has_terms_of(was)
    and @answers.size < was.answers.size
    and @answers == was.answers[..@answers.size]
    and @is_queued()
}

// The first answer, if it's a strike against its runner, because no other answer was unexpected.
pub fn Trial.strike(self) -> Answer? {
  // **Blame.** A runner isn't blamed for finding a regression, or on its own word.
  claim if result is some(blamed) {
    @label() is :flaky
      and blamed.outcome != @expected
      and @answers.count(other => other.runner != blamed.runner and other.outcome == @expected) == 2
  }

  // A runner that alone was surprised is always blamed, and a repeat gets nobody blamed.
  claim (result is not none)
    == (@answers.first_items(3).count(answer => answer.outcome == @expected) == 2)
  claim if result is some(blamed) { @answers.has(blamed) }

  [first, second, previous] = @answers[..] else return none
  if second.outcome == @expected and previous.outcome == @expected { first } else { none }
}

// How long the test took, once it's finished. This is the longest of its answers, so a build that
// crashes at once doesn't make the test look quick.
pub fn Trial.measured_duration(self) -> Millis? {
  if @next_build() is none { @answers.map(answer => answer.duration).max() } else { none }
}

pub fn Trial.label(self) -> Label {
  // **Regressions.** These two are the spec's rule, in both directions.
  claim if result is :regression { @failed_on_two_runners() and @passed_on_previous_build() }
  claim if @expected is :pass and @failed_on_two_runners() and @passed_on_previous_build() {
    result is :regression or (@repeats > 0 and not @is_borne_out())
  }

  // **Repeats.** A surprise is reported only once it has been repeated, and has never varied.
  claim if result is :regression | :already_failing | :unexpected_pass {
    every repeat in @answers[3..] {
      repeat.outcome != @expected and (repeat.outcome is :pass) == (@answers[0].outcome is :pass)
    }
  }

  claim if result is :regression | :already_failing | :unexpected_pass {
    @answers.size == 3 + @repeats or @was_lost()
  }

  // A test is dealt for just as long as it's unfinished.
  claim (result is :unfinished) == (@next_build() is not none)

  // A surprise is never hidden, and a test that nobody ran is never called fine.
  claim (result is :expected)
    == (not @answers.is_empty() and @answers.all(answer => answer.outcome == @expected))

  // A test whose outcome on this build never varied isn't called flaky.
  claim if result is :flaky {
    any later in @answers {
      later.build is :current and later.outcome != @answers[0].outcome
    }
  }

  // **The other labels.** Each of these says exactly which tests get its label.
  claim (result is :regression)
    == (@failed_unexpectedly() and @passed_on_previous_build() and @is_borne_out())
  claim (result is :already_failing)
    == (@failed_unexpectedly() and @failed_on_previous_build() and @is_borne_out())
  claim (result is :flaky) == (@is_inconsistent() and @tried_previous_build())
  claim (result is :unexpected_pass)
    == (@expected is not :pass
      and @passed_on_two_runners()
      and @tried_previous_build()
      and @is_borne_out())
  claim (result is :unfinished)
    == (@answers.is_empty()
      or (@had_surprise()
        and not (@tried_previous_build() and (@is_inconsistent() or @is_borne_out()))))

  if @next_build() is not none { return :unfinished }
  [first, _, previous, ..] = @answers[..] else return :expected
  if @answers.any(answer => disagrees(answer, first, @expected)) { return :flaky }
  label_surprise(first.outcome, previous.outcome)
}

// The label when every answer on the current build agrees with the first, which was unexpected.
table label_surprise(first: Outcome, previous: Outcome) -> Label {
  :pass | _     => :unexpected_pass
  _     | :pass => :regression
  _     | _     => :already_failing
}

// It has never varied on the current build, and has had all the repeats that it's going to get.
spec fn Trial.is_borne_out(self) -> Bool {
  not @is_inconsistent() and (@answers.size == 3 + @repeats or @was_lost())
}

spec fn Trial.was_lost(self) -> Bool {
  any answer in @answers { answer.build is :current and answer.outcome is :lost }
}

spec fn Trial.failed_on_two_runners(self) -> Bool {
  any one in @answers {
    any other in @answers {
      is_failure(one) and is_failure(other) and one.runner != other.runner
    }
  }
}

spec fn Trial.passed_on_two_runners(self) -> Bool {
  any one in @answers {
    any other in @answers {
      is_pass(one) and is_pass(other) and one.runner != other.runner
    }
  }
}

spec fn Trial.failed_unexpectedly(self) -> Bool {
  @failed_on_two_runners() and not @went_as_expected()
}

// On the current build it both passed and failed, or went both as expected and not.
spec fn Trial.is_inconsistent(self) -> Bool {
  ((any one in @answers { is_pass(one) }) and (any other in @answers { is_failure(other) }))
    or (@went_as_expected() and @had_surprise())
}

spec fn Trial.went_as_expected(self) -> Bool {
  any answer in @answers { answer.build is :current and answer.outcome == @expected }
}

spec fn Trial.had_surprise(self) -> Bool {
  any answer in @answers { answer.build is :current and answer.outcome != @expected }
}

spec fn is_pass(answer: Answer) -> Bool { answer.build is :current and answer.outcome is :pass }

spec fn is_failure(answer: Answer) -> Bool {
  answer.build is :current and answer.outcome is not :pass
}

spec fn Trial.passed_on_previous_build(self) -> Bool {
  any answer in @answers { answer.build is :previous and answer.outcome is :pass }
}

spec fn Trial.failed_on_previous_build(self) -> Bool {
  any answer in @answers { answer.build is :previous and answer.outcome is not :pass }
}

spec fn Trial.tried_previous_build(self) -> Bool {
  any answer in @answers { answer.build is :previous }
}
