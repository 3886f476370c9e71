// Writes JUnit XML, and makes its callers prove that each suite's totals are those of the cases
// that they write beneath it. Nothing else can add to the text.
import ./identity { TestId }

pub table Tag   | spelling: Str {
  failure       | "failure"
  error         | "error"
  skipped       | "skipped"
  flaky_failure | "flakyFailure"
  flaky_error   | "flakyError"
  rerun_failure | "rerunFailure"
  rerun_error   | "rerunError"
  stdout        | "system-out"
  stderr        | "system-err"
}

// An element in a <testcase>. Its attributes and content are already XML.
pub data Child { tag: Tag, attributes: Text = "", content: Text? }

pub fn Child.xml(self) -> Text {
  content = @content else return "<{@tag.spelling}{@attributes}/>"
  "<{@tag.spelling}{@attributes}>{content}</{@tag.spelling}>"
}

pub data Case { id: TestId, ms: Int, is_class_exact: Bool, listed_in: Text, children: List<Child> }

pub spec fn holds(case: Case, tag: Tag) -> Bool {
  any child in case.children { child.tag == tag }
}

// A sum of Durations would stop at the longest one.
pub data Totals {
  tests: Int,
  failures: Int = 0,
  errors: Int = 0,
  skipped: Int = 0,
  flakes: Int = 0,
  ms: i128 = 0,
}

// Whether a viewer that counted the cases itself would get these totals.
pub spec fn Totals.are_of(self, cases: [Case]) -> Bool {
  @tests == cases.size
    and @failures == cases.count(case => holds(case, :failure))
    and @errors == cases.count(case => holds(case, :error))
    and @skipped == cases.count(case => holds(case, :skipped))
    and @flakes == cases.count(case => holds(case, :flaky_failure) or holds(case, :flaky_error))
    and @ms == cases.sum(case => case.ms)
}

// Totals are always counted from the cases, and never taken from the reports.
pub fn Totals.of(cases: [Case]) -> Totals {
  claim result.are_of(cases)

  var totals = Totals { tests: 0 }
  for at, case in cases {
    invariant totals.are_of(cases[..at])

    totals.tests += 1
    totals.ms += case.ms
    if case.children.any(child => child.tag == :failure) { totals.failures += 1 }
    if case.children.any(child => child.tag == :error) { totals.errors += 1 }
    if case.children.any(child => child.tag == :skipped) { totals.skipped += 1 }
    if case.children.any(child => child.tag is :flaky_failure | :flaky_error) { totals.flakes += 1 }
  }

  totals
}

fn Totals.attributes(self) -> Text {
  "tests=\"{@tests}\" failures=\"{@failures}\" errors=\"{@errors}\" skipped=\"{@skipped}\""
    + " flakes=\"{@flakes}\" time=\"{seconds(@ms)}\""
}

fn seconds(ms: i128) -> Text { "{ms / 1000}.{Int(ms % 1000).zero_pad(3)}" }

// A suite with no end tag yet: the totals that it was given, and how many cases came before it.
pub spec data OpenSuite { totals: Totals, first: Int }

pub type Writer {
  text: Text,
  depth: Int,
  pub readonly written: ProofOnly<List<Case>>,
  pub readonly open: ProofOnly<List<OpenSuite>>,  // The root is first.
}

pub fn Writer.new(verdict: Str, totals: Totals) -> Writer {
  claim result.written.is_empty() and result.open == [OpenSuite { totals, first: 0 }]

  declaration = `<?xml version="1.0" encoding="UTF-8"?>`
  Writer {
    text: "{declaration}\n<testsuites verdict={quoted(verdict)} {totals.attributes()}>\n",
    depth: 1,
    written: proof_only([]),
    open: proof_only([OpenSuite { totals, first: 0 }]),
  }
}

pub fn Writer.open_suite(edit self, name: Str, totals: Totals) {
  claim @open == old @open + [OpenSuite { totals, first: @written.size }]
  claim @written == old @written

  @add_line("<testsuite name={quoted(name)} {totals.attributes()}>")
  @depth += 1
  @open = proof_only(@open + [OpenSuite { totals, first: @written.size }])
}

pub fn Writer.add_case(edit self, case: Case) {
  claim @written == old @written + [case] and @open == old @open

  names = "classname={quoted(case.id.class_name)} name={quoted(case.id.name)}"
  exact = if case.is_class_exact { ` exact="true"` } else { "" }
  start =
    "<testcase {names} time=\"{seconds(case.ms)}\"{exact}{attribute("listed-in", case.listed_in)}"
  @written = proof_only(@written + [case])
  if case.children.is_empty() { return @add_line("{start}/>") }

  @add_line("{start}>")
  for child in case.children { @add_line("  {child.xml()}") }
  @add_line("</testcase>")
}

// **A suite's totals equal the tests listed beneath it,** or it can't be closed.
spec fn Writer.can_close(self) -> Bool {
  @open.last() is some(suite)
    and 0 <= suite.first <= @written.size
    and suite.totals.are_of(@written[suite.first..])
}

pub fn Writer.close_suite(edit self) {
  proved require @open.size > 1 and @can_close()
  claim @open == (old @open)[..(old @open).size - 1] and @written == old @written

  @depth -= 1
  @add_line("</testsuite>")
  @open = proof_only(@open[..@open.size - 1])
}

pub fn Writer.finish(take self) -> Text {
  proved require @open.size == 1 and @can_close()

  @text.add("</testsuites>\n")
  @text
}

fn Writer.add_line(edit self, line: Str) { @text.add("{"  ".repeat(@depth)}{line}\n") }

pub fn attribute(name: Str, value: Str) -> Text {
  if value.is_empty() { "" } else { " {name}={quoted(value)}" }
}

// A parser would turn a raw tab or line break in an attribute into a space.
fn quoted(value: Str) -> Text {
  "\"{escaped(value).replace("\"", "&quot;").replace("\n", "&#10;").replace("\t", "&#9;")}\""
}

// A file's name may have characters that XML can't hold at all.
pub fn escaped(text: Str) -> Text {
  var out = ""
  for char in text.chars {
    match char {
      '&' => out.add("&amp;")
      '<' => out.add("&lt;")
      '>' => out.add("&gt;")
      '\r' => out.add("&#13;")
      '\t' | '\n' => out.push_char(char)
      '\0'..='\x1f' | '\u{fffe}' | '\u{ffff}' => out.add("\u{fffd}")
      else => out.push_char(char)
    }
  }

  out
}
