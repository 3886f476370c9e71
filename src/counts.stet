// Words a count in plain digits, so that a script can read it.

pub fn counted(count: Int, noun: Str) -> Text {
  if count == 1 { "1 {noun}" } else { "{count} {noun}s" }
}

expect [0, 1, 1200].map(count => counted(count, "test")) == ["0 tests", "1 test", "1200 tests"]
