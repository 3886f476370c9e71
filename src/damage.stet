// Decides whether a parsed file is damaged, and so may be missing results.
part damage_terms

import ./counts { counted }
import ./junit { Case, Document, Suite }
import ./marks
import ./meaning
import ./node
import ./outcomes

// A report is given the first of these reasons that applies. `document` still has the cases that
// are no tests, since those count toward its totals.
pub fn first_reason(document: Document) -> Text? {
  document.syntax_error
    else wrong_totals(document)
    else unlisted_node_failure(document)
    else nameless_pass(document)
}

// A runner that's stopped early may still close its tags, and then only its totals give it away.
fn wrong_totals(document: Document) -> Text? {
  claim result is not none
    or meaning.has_suite_failure(document)
    or every index in 0..document.suites.size { not meaning.lacks_cases(document, index) }

  for index, listed in listed_by_suite(document) {
    if wrong_total(document.suites[index], listed) is some(reason) { return reason }
  }

  none
}

// Runners differ on how they count reruns and errors, so listing too many is allowed, and one
// listed failure is enough. A to-do test explains only one, since it won't fail the run.
fn wrong_total(suite: Suite, listed: Listed) -> Text? {
  claim if result is none and suite.tests.parse_digits(10) is some(declared) {
    declared <= listed.tests
  }

  label = if suite.name.is_empty() { "a suite" } else { "the suite {suite.name}" }
  (some(tests), some(failures), some(errors)) = (
    parse_total(suite.tests),
    parse_total(suite.failures),
    parse_total(suite.errors),
  ) else return "{label} has a total that isn't a count"

  if listed.tests < tests {
    return "{label} declares {counted(tests, "test")}, but lists {listed.tests}"
  }

  if (failures > listed.todos or errors > listed.todo_errors) and not listed.has_failure {
    return "{label} declares failures, but lists none"
  }

  none
}

fn parse_total(text: Str) -> Int? {
  if text.is_empty() { 0 } else { text.parse_digits(10) }
}

// `todo_errors` counts the to-do tests that hold an <error>.
data Listed { tests: Int, has_failure: Bool, todos: Int = 0, todo_errors: Int = 0 }

// Returns what's listed beneath each suite, at any depth.
fn listed_by_suite(document: Document) -> List<Listed> {
  spec is_plain = not meaning.has_suite_failure(document)
  claim result.size == document.suites.size
  claim if is_plain {
    every index, each in result {
      each.tests == document.cases.count(case => meaning.is_within(document, case.suite, index))
    }
  }

  var listed = document.suites.map(suite => {
    has_failure = not suite.children.is_empty()
    Listed { tests: if has_failure { 1 } else { 0 }, has_failure }
  })

  for at, case in document.cases {
    invariant if is_plain {
      every index, each in listed {
        each.tests == document.cases[..at].count(done => done.suite == index)
      }
    }

    edit holder = listed[case.suite]
    holder.tests += 1
    if marks.says_never_ran(case) or outcomes.has_failure(case) {
      holder.has_failure = true
    } else if node.todo_of(case) is not none {
      holder.todos += 1
      if case.children.any(child => child.tag == "error") { holder.todo_errors += 1 }
    }
  }

  for index, suite in reverse document.suites {
    invariant if is_plain {
      every at, each in listed {
        each.tests == carried_count(document, document.cases, at, index)
      }
    }

    prove every at in 0..listed.size {
      carried_count(document, document.cases, at, index)
        == carried_count(document, document.cases, at, index + 1)
          + if suite.parent == at {
            carried_count(document, document.cases, index, index + 1)
          } else {
            0
          }
    } by {
      carrying_adds(document, document.cases, at, index)
    }

    parent = suite.parent else continue
    listed[parent].tests += listed[index].tests
    listed[parent].todos += listed[index].todos
    listed[parent].todo_errors += listed[index].todo_errors
    if listed[index].has_failure { listed[parent].has_failure = true }
  }

  listed
}

fn unlisted_node_failure(document: Document) -> Text? {
  if not node.closes_with_failure(document) or lists_failure(document) { return none }
  "it declares failures, but lists none"
}

// Whether any of the report's entries will have a failed attempt.
fn lists_failure(document: Document) -> Bool {
  document.suites.any(suite => not suite.children.is_empty())
    or document.cases.any(case => outcomes.has_failure(case) and outcomes.is_test(case))
}

fn nameless_pass(document: Document) -> Text? {
  if document.cases.any(outcomes.is_nameless_pass) { "it lists a test with no name" } else { none }
}
