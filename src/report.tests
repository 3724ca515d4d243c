import ./helpers
import ./runs { Submission }

type Suite = List<u8> where it.size <= 40
type PageSize = Int where 1 <= it <= 5

test "a report has each submitted test once, and no other run's" (
  suite: Suite,
  page_size: PageSize,
) {
  var state = State()
  for run in ["m", "n", "nightly"] {
    name = Name.of(run) else panic("it's a name")
    runs.create(edit state, name, "b2", "b1")
    _ = runs.add(edit state, name, suite.map(n => {
      Submission { test: TestName.of("{run}/{n}") else panic("it's a name"), expected: :pass }
    }))

    runs.stop(edit state, name)
  }

  var reader = Reader(state, "n"), text = ""
  while reader.next_page(state, page_size) is some(page) { text.add(page) }

  lines = Set.of(suite.map(n => "unfinished pass - n/{n}\n")).keys().sorted()
  expect text == lines.join("") and reader.size == lines.size
}

test "a report isn't continued from a later run of the same name" {
  var state = helpers.nightly(["a", "b"])
  runs.stop(edit state, "nightly")
  var reader = Reader(state, "nightly")
  expect reader.next_page(state, 1) == "unfinished pass - a\n"

  runs.drop(edit state, helpers.roomy, "nightly")
  helpers.start_run(edit state, "nightly", ["c"])
  runs.stop(edit state, "nightly")
  expect reader.next_page(state, 1) fails Dropped {}
}
