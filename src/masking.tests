test "numbers are masked, with their signs and fractions" {
  expect mask("expected {each("3", "-1", "1,234.50", "1e-9", "1234567.5")}.") == "expected <n>."
  expect mask("took 31ms on worker-3") == "took <n>ms on worker-<n>"
  expect mask("dial 10.0.0.7:5432: refused") == "dial <n>:<n>: refused"
  expect mask("at 2027-01-06T05:34:40Z") == "at <n>-<n>-<n>T<n>:<n>:<n>Z"
}

test "addresses, hashes and UUIDs are masked" {
  id = each("0xc000abcdef", "0xff", "1b6d3586", "e3b0c44", "123e4567-e89b-12d3-a456-abcdefabcdef")
  expect mask("Order@{id} is gone") == "Order@<n> is gone"
}

test "paths are masked, but not the punctuation around them" {
  path = each(
    "/tmp",
    "/tmp/pytest-7/données/x",
    "../out",
    "src/cart.go:12",
    "build/run7/out",
    `C:\Temp\x7`,
    `src\cart.cs`,
    "http://localhost:8080/cart",
  )

  expect mask("open {path}: missing") == "open <path>: missing"
  expect mask("file='{path}'.") == "file='<path>'."
}

const paths: List<Text> = [
  "/tmp/a",
  "../out",
  "src/cart.go:12",
  "/tmp/données/é",
  "/tmp/数据/报告7.txt",
  `C:\Temp\x7`,
  "C:/Temp/x7",
  "http://localhost:8080/cart",
]

test "only the path is masked, whatever punctuation sets it off from the words" {
  marks = " :=,;'\"()[]<>|“”‘’«»「」（），。：、→—…\u{a0}\u{3000}".char_list()
  word = each("NotFound", "échec", "ошибка", "无法打开")
  for path in paths {
    for before in marks {
      for after in marks {
        expect mask("{word}{before}{path}{after}{word}") == "{word}{before}<path>{after}{word}"
      }
    }
  }
}

test "or if nothing does, in a language that puts no space there" {
  words = each("无法打开", "第3次失败.请检查", "サーバーがありません", "파일을", "ไม่พบไฟล์")
  path = each(paths)
  expect mask("{words}{path}{words}") == "{mask(words)}<path>{mask(words)}"
}

test "ordinary words are kept" {
  message = each(
    "wanted text/html and/or JSON",
    `got "a\nb\nc"`,
    "a defaced café / bar",
    "x - y",
    "读/写错误",
  )
  expect mask(message) == message
}

expect mask(" two\n\tlines ") == "two lines"

test "no digit survives, and nothing else panics" (message: Text) {
  expect not mask(message).bytes.any(byte => byte.is_digit())
}

test "messages that differ only in numbers are masked alike" (a: Int, b: u64, c: Int, d: u64) {
  expect mask("wanted {a}, got [{b}]") == mask("wanted {c}, got [{d}]")
}
