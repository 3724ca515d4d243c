// The names that clients send. Each one's form is part of its type, so it's checked once, where
// it's read from a request or from the disk.

// The name of a run, a build or a runner.
pub type Name = Text where is_name(it)

// The name of a test, which is usually its path. It may have spaces inside, so it always comes last
// on a line.
pub type TestName = Text where is_test_name(it)

// The name up to and including the first slash that doesn't begin it. A test with no such slash is
// a folder of its own.
pub fn folder_of(test: TestName) -> Text {
  slash = test.bytes[1..].find('/') else return test
  test.first_bytes(slash + 2)
}

fn is_name(text: Str) -> Bool {
  1 <= text.size <= 64
    and text.bytes.all(c => c is 'a'..='z' | 'A'..='Z' | '0'..='9' | '-' | '_' | '.' | '+')
}

fn is_test_name(text: Str) -> Bool {
  1 <= text.size <= 1_024 and text.trim() == text and text.bytes.all(c => c >= ' ' and c != 0x7f)
}
