// The names that clients send. Each one's form is part of its type, so it's checked once, where
// it's read from a request or from the disk.

// The name of a run, a build or a runner.
pub type Name = Text where is_name(it)

fn is_name(text: Str) -> Bool {
  1 <= text.size <= 64
    and text.bytes.all(c => c is 'a'..='z' | 'A'..='Z' | '0'..='9' | '-' | '_' | '.' | '+')
}
