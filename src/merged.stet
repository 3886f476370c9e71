// Writes a run as one JUnit report, with a suite for each class. Reruns are written as Maven
// Surefire writes them, so a viewer that knows no better shows a flaky test as a pass.
import ./attempts { Attempt, Failure, failures_in }
import ./identity { TestId }
import ./reports { never_ran_kind, node_classname }
import ./runs { Damage, Run, Test, damage_class }

const never_ran_message = "this test is in the last good run, but has no result in this one"

pub fn xml(run: Run) -> Text {
  tests = damage_as_tests(run.damage) + run.sorted_tests()
  var out = "<?xml version=\"1.0\" encoding=\"UTF-8\"?>\n"
  out.add("<testsuites verdict=\"{run.verdict.name}\" {Totals.of(tests).attributes()}>\n")
  for group in tests.chunks_by(test => test.id.suites[..]) {
    wrappers = group[0].id.suites
    for index, name in wrappers { open_suite(edit out, index + 1, name, group) }
    for class in group.chunks_by(test => test.id.class_name[..]) {
      add_class(edit out, wrappers.size + 1, class)
    }

    for depth in reverse 1..=wrappers.size { add_line(edit out, depth, "</testsuite>") }
  }

  out.add("</testsuites>\n")
  out
}

// Most viewers look only at test cases, and would show a pass unless the damage were one.
fn damage_as_tests(damage: [Damage]) -> List<Test> {
  damage.map(each => {
    failure = Failure { is_error: true, kind: "DamagedReport", message: each.reason }
    Test {
      id: TestId { suites: [], class_name: damage_class, name: each.report },
      status: :failed,
      attempts: [Attempt { outcome: :failed(failure) }],
    }
  })
}

// The element that a viewer finds in a <testcase>, which is also the total that counts it.
type Mark = unmarked | failure | error | skipped | flaky

fn mark_of(test: Test) -> Mark {
  match test.status {
    :passed => :unmarked
    :flaky => :flaky
    :skipped => :skipped
    :never_ran => :error
    :failed => if failures_in(test.attempts)[0].is_error { :error } else { :failure }
  }
}

// A sum of Durations would stop at the longest one.
data Totals { tests: Int, failures: Int, errors: Int, skipped: Int, flakes: Int, ms: i128 }

// Totals are always counted from the tests, and never taken from the reports.
fn Totals.of(tests: [Test]) -> Totals {
  claim result.tests == tests.size
  claim result.failures + result.errors
    == tests.count(test => test.status == :failed or test.status == :never_ran)
  claim result.skipped == tests.count(test => test.status == :skipped)
  claim result.flakes == tests.count(test => test.status == :flaky)
  claim result.ms == tests.sum(test => ms_of(test))

  var totals = Totals { tests: tests.size, failures: 0, errors: 0, skipped: 0, flakes: 0, ms: 0 }
  for test in tests {
    totals.ms += ms_of(test)
    match mark_of(test) {
      :unmarked => {}
      :failure => totals.failures += 1
      :error => totals.errors += 1
      :skipped => totals.skipped += 1
      :flaky => totals.flakes += 1
    }
  }

  totals
}

fn Totals.attributes(self) -> Text {
  "tests=\"{@tests}\" failures=\"{@failures}\" errors=\"{@errors}\" skipped=\"{@skipped}\""
    + " flakes=\"{@flakes}\" time=\"{seconds(@ms)}\""
}

// This is rounded before it's added to a total, so that the times add up as they're written.
fn ms_of(test: Test) -> Int {
  var total = 0s
  for attempt in test.attempts { total += attempt.time }
  (total + 500us).round_down(1ms).ms()
}

fn seconds(ms: i128) -> Text { "{ms / 1000}.{Int(ms % 1000).zero_pad(3)}" }

fn open_suite(edit out: Text, depth: Int, name: Str, tests: [Test]) {
  add_line(edit out, depth, "<testsuite name={quoted(name)} {Totals.of(tests).attributes()}>")
}

fn add_class(edit out: Text, depth: Int, tests: [Test]) {
  open_suite(edit out, depth, tests[0].id.class_name, tests)
  for test in tests { add_test(edit out, depth + 1, test) }
  add_line(edit out, depth, "</testsuite>")
}

fn add_test(edit out: Text, depth: Int, test: Test) {
  names = "classname={quoted(test.id.class_name)} name={quoted(test.id.name)}"
  exact = if needs_exact_class(test) { ` exact="true"` } else { "" }
  start = "<testcase {names} time=\"{seconds(ms_of(test))}\"{exact}"
  children = children_of(test)
  if children.is_empty() { return add_line(edit out, depth, "{start}/>") }

  add_line(edit out, depth, "{start}>")
  for child in children { add_line(edit out, depth + 1, child) }
  add_line(edit out, depth, "</testcase>")
}

// Without the mark, the suites around such a test could become its class when it's read back.
fn needs_exact_class(test: Test) -> Bool {
  test.is_class_exact
    or test.id.class_name == node_classname
    or (test.id.class_name.is_empty() and not test.id.suites.is_empty())
}

fn children_of(test: Test) -> List<Text> {
  failures = failures_in(test.attempts)
  match test.status {
    :passed => []
    :flaky => failures.map(failure => rerun_element("flaky", failure))
    :skipped => ["<skipped{attribute("message", skip_reason(test))}/>"]
    :never_ran => ["<error type=\"{never_ran_kind}\" message=\"{never_ran_message}\"/>"]
    :failed => {
      first = failures[0]
      tag = if first.is_error { "error" } else { "failure" }
      var children: List<Text> = [failure_element(tag, first, escaped(first.details))]
      for failure in failures[1..] { children.push(rerun_element("rerun", failure)) }
      children + output_elements(first)
    }
  }
}

fn skip_reason(test: Test) -> Text {
  if test.attempts[0].outcome is :skipped(reason) { return reason }
  panic("a skipped test has only skips")
}

fn rerun_element(prefix: Str, failure: Failure) -> Text {
  tag = prefix + if failure.is_error { "Error" } else { "Failure" }
  trace = "<stackTrace>{escaped(failure.details)}</stackTrace>"
  failure_element(tag, failure, trace + output_elements(failure).join(""))
}

fn failure_element(tag: Str, failure: Failure, content: Str) -> Text {
  "<{tag}{attribute("type", failure.kind)}{attribute("message", failure.message)}>{content}</{tag}>"
}

fn output_elements(failure: Failure) -> List<Text> {
  var elements = List<Text>()
  for (tag, text) in [("system-out", failure.stdout), ("system-err", failure.stderr)] {
    if not text.is_empty() { elements.push("<{tag}>{escaped(text)}</{tag}>") }
  }

  elements
}

fn add_line(edit out: Text, depth: Int, line: Str) { out.add("{"  ".repeat(depth)}{line}\n") }

fn attribute(name: Str, value: Str) -> Text {
  if value.is_empty() { "" } else { " {name}={quoted(value)}" }
}

// A parser would turn a raw tab or line break in an attribute into a space.
fn quoted(value: Str) -> Text {
  "\"{escaped(value).replace("\"", "&quot;").replace("\n", "&#10;").replace("\t", "&#9;")}\""
}

// A file's name may have characters that XML can't hold at all.
fn escaped(text: Str) -> Text {
  var out = ""
  for char in text.chars {
    match char {
      '&' => out.add("&amp;")
      '<' => out.add("&lt;")
      '>' => out.add("&gt;")
      '\r' => out.add("&#13;")
      '\t' | '\n' => out.push_char(char)
      '\0'..='\x1f' | '\u{fffe}' | '\u{ffff}' => out.add("\u{fffd}")
      else => out.push_char(char)
    }
  }

  out
}
