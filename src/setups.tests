import ./merged
import ./runs { Rules }
import ./samples { failing, passing, run_of, skipping, suite }
import ./summary

fn cart(body: Str) -> Text { suite("Cart", body) }

fn any_setup_name() -> Text {
  each("", "(the suite itself)", "initializationError", "executionError", "classMethod")
}

fn new_tests(report: Text, good: Text) -> Text {
  lines = summary.text(run_of([report], baseline: [good])).lines()
  lines[lines.size - 2].trim_prefix("Since the last good run: ")
}

test "a setup failure never counts as new" {
  expect new_tests(cart(failing(any_setup_name())), cart(passing("adds"))) == "0 new tests"
}

test "but a test does if it has no class, no failure or another name" {
  name = any_setup_name()
  for report in [suite("", failing(name)), cart(passing(name)), cart(failing("{name}s"))] {
    expect new_tests(report, cart(passing("adds"))) == "1 new test"
  }
}

test "a setup failure in the baseline is neither expected nor listed as removed" {
  name = any_setup_name()
  good = merged.xml(run_of([cart(passing("adds") + failing(name) + each("", passing(name)))]))
  rules = Rules { removed: Set.of([each("Cart", "Orders")]) }
  expect summary.text(run_of([cart(passing("adds"))], rules, [good]))
    == "Since the last good run: 0 new tests\nPASSED: 1 test, 1 passed\n"
}

test "a test of such a name is expected if the baseline lists it with no failure" {
  name = any_setup_name()
  good = cart(passing("adds") + each(passing(name), skipping(name)))
  expect run_of([cart(passing("adds"))], baseline: [good]).verdict == :incomplete
}
