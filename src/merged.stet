// Writes a run as one JUnit report, with a suite for each class. Reruns are written as Maven
// Surefire writes them, so a viewer that knows no better shows a flaky test as a pass.
import unicode
import ./attempts { Failure, Status, failures_in, ms_of, status_of }
import ./identity { TestId }
import ./marks { damage_class, damage_kind, never_ran_kind, origin_path }
import ./node { node_classname }
import ./reports { Damage }
import ./runs { Run, Test }
import ./writer { Case, Child, Tag, Totals, Writer, attribute, escaped, holds }

const never_ran_message = "this test is in the last good run, but has no result in this one"

pub fn xml(run: Run) -> Text {
  // **Each test is written once,** as what it is, and each damaged report is written as an error.
  claim last document(_, cases) returned text
    and text == result
    and cases.size == run.damage.size + run.tests.size
    and (every at, each in run.damage {
      cases[at].id.name == each.report and holds(cases[at], :error)
    })
    and every id, attempts in run.tests {
      any case in cases[run.damage.size..] { case.id == id and shows(case, status_of(attempts)) }
    }

  cases = run.damage.map(damage_case) + run.sorted_tests().map(case_of)
  document(run.verdict.name, cases)
}

fn document(verdict: Str, cases: [Case]) -> Text {
  claim last Writer.finish(done) returned text and text == result and done.written == cases

  var out = Writer(verdict, Totals.of(cases))
  spec root = out.open
  groups = cases.chunks_by(case => case.id.suites[..])
  for at, group in groups {
    invariant out.open == root and out.written == groups[..at].flat_map(each => each)

    add_group(edit out, group)
  }

  out.finish()
}

// Adds cases that have the same suites around their classes.
fn add_group(edit out: Writer, cases: [Case]) {
  proved require not out.open.is_empty()
  claim out.written == old out.written + cases and out.open == old out.open

  wrappers = cases[0].id.suites
  totals = Totals.of(cases)
  spec base = old out.open.size
  for at, name in wrappers {
    invariant out.written == old out.written
      and out.open.size == base + at
      and out.open[..base] == old out.open
    invariant every suite in out.open[base..] {
      suite.totals == totals and suite.first == out.written.size
    }

    out.open_suite(name, totals)
  }

  spec opened = out.open
  classes = cases.chunks_by(case => case.id.class_name[..])
  for at, class in classes {
    invariant out.open == opened
      and out.written == old out.written + classes[..at].flat_map(each => each)

    add_class(edit out, class)
  }

  for closed in 0..wrappers.size {
    invariant out.written == old out.written + cases and out.open == opened[..opened.size - closed]

    out.close_suite()
  }
}

fn add_class(edit out: Writer, cases: [Case]) {
  proved require not out.open.is_empty()
  claim out.written == old out.written + cases and out.open == old out.open

  out.open_suite(cases[0].id.class_name, Totals.of(cases))
  spec opened = out.open
  for at, case in cases {
    invariant out.open == opened and out.written == old out.written + cases[..at]

    out.add_case(case)
  }

  out.close_suite()
}

// Most viewers look only at test cases, and would show a pass unless the damage were one.
fn damage_case(damage: Damage) -> Case {
  failure = Failure { kind: damage_kind, message: damage.reason }
  Case {
    id: TestId { suites: [], class_name: damage_class, name: damage.report },
    ms: 0,
    is_class_exact: false,
    listed_in: "",
    children: [failure_element(:error, failure, encoded_name(damage.report))],
  }
}

// The `name` attribute loses white space at its ends, and characters that XML can't hold. Such a
// name is also given percent-encoded, or two damaged reports could be read back as one.
fn encoded_name(name: Str) -> Text {
  is_kept = unicode.trim(name) == name and not escaped(name).contains("\u{fffd}")
  if is_kept { "" } else { name.percent_encode() }
}

// Whether a viewer would take the case for a test with this status.
spec fn shows(case: Case, status: Status) -> Bool {
  (holds(case, :failure) or holds(case, :error)) == (status is :failed | :never_ran)
    and not (holds(case, :failure) and holds(case, :error))
    and holds(case, :skipped) == (status == :skipped)
    and (holds(case, :flaky_failure) or holds(case, :flaky_error)) == (status == :flaky)
}

fn case_of(test: Test) -> Case {
  claim result.id == test.id
  claim if test.status == status_of(test.attempts) { shows(result, test.status) }

  Case {
    id: test.id,
    ms: ms_of(test.attempts),
    is_class_exact: needs_exact_class(test),
    listed_in: if test.origin == test.id.suites { "" } else { origin_path(test.origin) },
    children: children_of(test),
  }
}

// Without the mark, the suites around such a test could become its class when it's read back, or it
// could be taken for a damaged report.
fn needs_exact_class(test: Test) -> Bool {
  test.is_class_exact
    or test.id.class_name == node_classname
    or test.id.class_name == damage_class
    or (test.id.class_name.is_empty() and not test.id.suites.is_empty())
}

fn children_of(test: Test) -> List<Child> {
  failures = failures_in(test.attempts)
  match test.status {
    :passed => []
    :flaky => failures.map(failure => rerun_element(:flaky_failure, :flaky_error, failure))
    :skipped => [
      Child { tag: :skipped, attributes: attribute("message", skip_reason(test)), content: none },
    ]
    :never_ran => {
      attributes = attribute("type", never_ran_kind) + attribute("message", never_ran_message)
      [Child { tag: :error, attributes, content: none }]
    }
    :failed => {
      first = failures[0]

      // An <error> of that type would be read back as a test that never ran.
      tag: Tag = if first.is_error and first.kind != never_ran_kind { :error } else { :failure }
      reruns = failures[1..].map(failure => rerun_element(:rerun_failure, :rerun_error, failure))
      [failure_element(tag, first, escaped(first.details))] + reruns + output_elements(first)
    }
  }
}

fn skip_reason(test: Test) -> Text {
  if test.attempts[0].outcome is :skipped(reason) { return reason }
  panic("a skipped test has only skips")
}

fn rerun_element(failure_tag: Tag, error_tag: Tag, failure: Failure) -> Child {
  trace = "<stackTrace>{escaped(failure.details)}</stackTrace>"
  output = output_elements(failure).map(child => child.xml()).join("")
  failure_element(if failure.is_error { error_tag } else { failure_tag }, failure, trace + output)
}

fn failure_element(tag: Tag, failure: Failure, take content: Text) -> Child {
  attributes = attribute("type", failure.kind) + attribute("message", failure.message)
  Child { tag, attributes, content }
}

fn output_elements(failure: Failure) -> List<Child> {
  claim every child in result { child.tag is :stdout | :stderr }

  var elements = List<Child>()
  for (tag, text) in [(Tag.stdout, failure.stdout), (Tag.stderr, failure.stderr)] {
    if not text.is_empty() { elements.push(Child { tag, content: escaped(text) }) }
  }

  elements
}
