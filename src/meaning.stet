// What a parsed report means, in the words of README.md and NOTES.md. Only claims use this. It
// shares nothing with the code that reads a report, so that one slip can't change both.
import ./attempts { ever_failed, ever_passed }
import ./junit { Case, Child, Document }
import ./reports { Entry, Report }

pub spec fn is_node_entry(case: Case) -> Bool { case.class_name == "test" and case.exact != "true" }

pub spec fn is_todo(case: Case) -> Bool {
  is_node_entry(case)
    and any child in case.children { child.tag == "skipped" and child.kind == "todo" }
}

// This is how a merged report lists a test that never ran.
pub spec fn is_placeholder(case: Case) -> Bool {
  case.children is [only] and only.tag == "error" and only.kind == "merge-reports.NeverRan"
}

// This is how a merged report lists a damaged report, or how an earlier version listed it again.
pub spec fn is_damage_mark(case: Case) -> Bool {
  case.class_name == "(damaged reports)"
    and case.exact != "true"
    and not case.children.is_empty()
    and (is_placeholder(case) or every child in case.children {
      child.kind == "DamagedReport" and child.tag is "error" | "rerunError"
    })
}

pub spec fn is_nameless_pass(case: Case) -> Bool { not case.has_name and records_pass(case) }

pub spec fn only_tests(document: Document) -> Document {
  Document {
    ..document,
    cases: document.cases.filter(case => not is_damage_mark(case) and not is_nameless_pass(case)),
  }
}

// Whether a report isn't damaged, and lists none that was.
pub spec fn is_whole(report: Report) -> Bool {
  report.damage is none and report.listed_damage.is_empty()
}

spec fn is_final_failure(tag: Str) -> Bool {
  tag is "failure" | "error" | "rerunFailure" | "rerunError"
}

pub spec fn has_failure(children: [Child]) -> Bool {
  any child in children {
    is_final_failure(child.tag) or child.tag is "flakyFailure" | "flakyError"
  }
}

// If no element says how the last try ended, the `status` and `result` attributes do.
pub spec fn has_ending(children: [Child]) -> Bool {
  any child in children { is_final_failure(child.tag) or child.tag == "skipped" }
}

pub spec fn means_pass(word: Text) -> Bool {
  ["", "run", "pass", "passed", "ok", "success", "completed"].has(word.lower_ascii())
}

spec fn means_failure(word: Text) -> Bool {
  not means_pass(word)
    and not ["notrun", "disabled", "ignored", "skip", "skipped"].has(word.lower_ascii())
}

spec fn has_failing_attribute(case: Case) -> Bool {
  means_failure(case.status) or (means_pass(case.status) and means_failure(case.result))
}

pub spec fn records_failure(case: Case) -> Bool {
  not is_todo(case)
    and not is_placeholder(case)
    and (has_failure(case.children)
      or (not has_ending(case.children) and has_failing_attribute(case)))
}

pub spec fn records_pass(case: Case) -> Bool {
  not has_ending(case.children) and means_pass(case.status) and means_pass(case.result)
}

// The names of a suite and of those around it, from the outermost in, if they have one of `tags`.
pub spec fn names_around(document: Document, index: Size?, tags: Tags) -> [Text] {
  decreases if index is some(at) { at + 1 } else { 0 }
  claim every name in result { not name.is_empty() }

  at = index else return []
  suite = document.suites.get(at) else return []
  is_wanted = tags == :all or (tags == :testsuite) == (suite.tag == "testsuite")
  outer = names_around(document, suite.parent, tags)
  if is_wanted and not suite.name.is_empty() { outer + [suite.name] } else { outer }
}

pub type Tags = all | testsuite | testsuites

// The innermost hostname, as a list of one or none.
pub spec fn host_around(document: Document, index: Size?) -> [Text] {
  decreases if index is some(at) { at + 1 } else { 0 }

  at = index else return []
  suite = document.suites.get(at) else return []
  if suite.hostname.is_empty() { host_around(document, suite.parent) } else { [suite.hostname] }
}

// Whether a test is directly in this suite, and `name` is its host or that of a suite around it.
pub spec fn has_test_in(document: Document, index: Size, name: Text) -> Bool {
  document.suites.get(index) is some(suite)
    and (not suite.children.is_empty() or any case in document.cases { case.suite == index })
    and (host_around(document, index).has(name) or names_around(document, index, :all).has(name))
}

pub spec fn surrounds_a_test(document: Document, name: Text) -> Bool {
  any index in 0..document.suites.size { has_test_in(document, index, name) }
}

// Whether the innermost suite is an entry's class, and so isn't around it.
spec fn is_suite_its_class(document: Document, case: Case) -> Bool {
  names_around(document, case.suite, :all).last() is some(innermost)
    and (innermost == case.class_name or (case.class_name.is_empty() and case.exact != "true"))
}

spec fn class_of(document: Document, case: Case) -> [u8] {
  if is_node_entry(case) {
    return names_around(document, case.suite, :testsuite).join(" > ")
  }

  names = names_around(document, case.suite, :all)
  if is_suite_its_class(document, case) { names[names.size - 1] } else { case.class_name }
}

spec fn suites_of(document: Document, case: Case) -> [Text] {
  host = host_around(document, case.suite)
  if is_node_entry(case) {
    return host + names_around(document, case.suite, :testsuites)
  }

  names = names_around(document, case.suite, :all)
  host + if is_suite_its_class(document, case) { names[..names.size - 1] } else { names }
}

pub spec fn is_placed_as(entry: Entry, case: Case, document: Document) -> Bool {
  entry.name == case.name
    and entry.place.class_name == class_of(document, case)
    and entry.place.suites == suites_of(document, case)
    and entry.place.is_class_exact == (is_node_entry(case) or case.exact == "true")
}

// Whether a Node entry in this place, with this name, failed and didn't go on to pass.
pub spec fn has_failed_namesake(entry: Entry, document: Document) -> Bool {
  any other in document.cases {
    is_node_entry(other)
      and records_failure(other)
      and not records_pass(other)
      and is_placed_as(entry, other, document)
  }
}

pub spec fn is_entry_for(entry: Entry, case: Case, document: Document) -> Bool {
  is_placed_as(entry, case, document)
    and entry.attempts.is_empty() == is_placeholder(case)
    and ever_failed(entry.attempts) == records_failure(case)
    and ever_passed(entry.attempts)
      == (records_pass(case) and not (is_node_entry(case) and has_failed_namesake(entry, document)))
}

// Each <testcase> has its entry, and after those comes a failure for each suite that has its own.
pub spec fn are_entries_of(entries: [Entry], document: Document) -> Bool {
  entries.size
      == document.cases.size + document.suites.count(suite => not suite.children.is_empty())
    and (every at, case in document.cases { is_entry_for(entries[at], case, document) })
    and every at in document.cases.size..entries.size {
      entries[at].name == "(the suite itself)"
        and ever_failed(entries[at].attempts)
        and not ever_passed(entries[at].attempts)
    }
}

// Whether the suite `inner` is the suite `outer`, or is inside it at any depth.
pub spec fn is_within(document: Document, inner: Size, outer: Size) -> Bool {
  decreases inner
  claim if result { outer <= inner }

  if inner == outer { return true }
  suite = document.suites.get(inner) else return false
  suite.parent is some(parent) and is_within(document, parent, outer)
}

// Whether a suite declares more tests than the cases that are listed beneath it.
pub spec fn lacks_cases(document: Document, index: Size) -> Bool {
  document.suites.get(index) is some(suite)
    and suite.tests.parse_digits(10) is some(declared)
    and declared > document.cases.count(case => is_within(document, case.suite, index))
}

pub spec fn has_suite_failure(document: Document) -> Bool {
  any suite in document.suites { not suite.children.is_empty() }
}
