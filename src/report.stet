// What the team is told about a run.
import ./names { Name, TestName }
import ./rejection { Rejection }
import ./state { Run, State }
import ./trials { Label, Trial }

pub fn status(state: State, name: Name) -> Text {
  run = state.run(name)
  counts = Label.all.map(label => "{label.name}={state.count_labeled(name, label)}").join(" ")
  "{run.phase.name} tests={state.trials.count_under(name)} {counts} set_aside={listed(run.set_aside.map(runner => Text(runner)))}"
}

// The run was dropped while its report was being read.
pub data Dropped {}

// Reads a final report a page at a time, so that a slow client doesn't hold on to an old State.
pub type Reader { name: Name, run: Run, pub readonly size: Int, last_read: TestName? = none }

pub fn Reader.new(state: State, name: Name) -> Reader {
  run = state.run(name)
  if run.phase is :dropping { fail Rejection.missing }
  if run.phase is not :finished { fail Rejection.unfinished }
  Reader { name, run, size: state.trials.count_under(name) }
}

// Returns up to `page_size` more lines, in the order of the tests' names, or none at the end.
pub fn Reader.next_page(edit self, state: State, page_size: Int) -> Text? {
  if state.runs.get(@name) != @run { fail Dropped {} }
  last_key = @last_read.map(test => (@name, test))
  rows = state.trials.all().under(@name).after(last_key).limit(page_size).to_list()
  ((_, last_test), _) = try rows.last()
  @last_read = last_test
  rows.map((((_, test), trial)) => line(test, trial)).join("")
}

fn line(test: TestName, trial: Trial) -> Text {
  answers = trial.answers.map(answer => "{answer.runner}:{answer.outcome.name}")
  "{trial.label().name} {trial.expected.name} {listed(answers)} {test}\n"
}

// Makes one word of a list, even if it's empty.
fn listed(items: [Text]) -> Text {
  if items.is_empty() { "-" } else { items.join(",") }
}
