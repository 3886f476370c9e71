import ./attempts { Status }
import ./merged
import ./runs { Rules, Run }
import ./samples { cart, failing, passing, run_of, skipping, suite }
import ./summary

fn any_setup_name() -> Text {
  each("", "(the suite itself)", "initializationError", "executionError", "classMethod")
}

fn new_tests(report: Text, good: Text) -> Text {
  lines = summary.text(run_of([report], baseline: [good])).lines()
  lines[lines.size - 2].trim_prefix("Since the last good run: ")
}

test "a setup failure never counts as new" {
  expect new_tests(cart(failing(any_setup_name())), cart(passing("adds"))) == "0 new tests"
}

test "but a test does if it has no class, no failure or another name" {
  name = any_setup_name()
  for report in [suite("", failing(name)), cart(passing(name)), cart(failing("{name}s"))] {
    expect new_tests(report, cart(passing("adds"))) == "1 new test"
  }
}

test "a setup failure in the baseline is neither expected nor listed as removed" {
  name = any_setup_name()
  good = merged.xml(run_of([cart(passing("adds") + failing(name) + each("", passing(name)))]))
  rules = Rules { removed: Set.of([each("Cart", "Orders")]) }
  expect summary.text(run_of([cart(passing("adds"))], rules, [good]))
    == "Since the last good run: 0 new tests\nPASSED: 1 test, 1 passed\n"
}

test "a test of such a name is expected if the baseline lists it with no failure" {
  name = any_setup_name()
  good = cart(passing("adds") + each(passing(name), skipping(name)))
  expect run_of([cart(passing("adds"))], baseline: [good]).verdict == :incomplete
}

fn broken() -> Text { cart(failing("classMethod")) }

fn both_pass() -> Text { cart(passing("adds") + passing("saves")) }

fn setup_status(run: Run) -> Status {
  test = run.sorted_tests().first_where(each => each.id.name == "classMethod") else panic("listed")
  test.status
}

test "a setup failure is cleared by a report with a result for each test, and a pass among them" {
  retry = cart(passing("adds") + each(passing("saves"), skipping("saves"), failing("saves")))
  expect setup_status(run_of([broken(), retry], baseline: [both_pass()])) == :flaky
  expect setup_status(run_of([retry, broken()], baseline: [both_pass()])) == :flaky
}

test "any kind of setup failure is cleared, and the run then passes unless flakes fail it" {
  files = [cart(failing(any_setup_name())), both_pass()]
  run = run_of(files, baseline: [both_pass()])
  expect run.verdict == :passed and run_of([merged.xml(run)]).verdict == :passed
  expect run_of(files, Rules { fails_on_flaky: true }, [both_pass()]).verdict == :failed
}

test "it stands unless one whole report shows all of that" {
  never_ran = "<testcase name='saves'><error type='merge-reports.NeverRan'/></testcase>"
  retries: List<Text> = each(
    [cart(passing("adds")), cart(passing("saves"))],
    [cart(passing("adds") + never_ran)],
    [cart(skipping("adds") + failing("saves"))],
    [cart(passing("adds") + passing("saves") + failing("executionError"))],
    [both_pass(), cart(passing("new"))],
    [both_pass().trim_suffix("</testsuite>")],
    [merged.xml(run_of([both_pass(), ""]))],
  )

  expect setup_status(run_of([broken()] + retries, baseline: [both_pass()])) == :failed
}

test "it stands if the baseline expects no ordinary test of its class" {
  files = [broken(), both_pass()]
  expect run_of(files).verdict == :failed
  expect setup_status(run_of(files, baseline: [each(broken(), suite("Db", passing("adds")))]))
    == :failed
  expect run_of(files, Rules { removed: Set.of(["Cart"]) }, [both_pass()]).verdict == :failed
}

test "a removed test needs no result" {
  rules = Rules { removed: Set.of(["Cart > saves"]) }
  expect run_of([broken(), cart(passing("adds"))], rules, [both_pass()]).verdict == :passed
}

test "a real test of such a name isn't cleared" {
  good = [both_pass(), cart(passing("classMethod"))]
  expect run_of([broken(), both_pass()], baseline: good).verdict == :failed
}

test "one browser's class doesn't clear another's" {
  good = ["firefox", "chromium"].map(browser => suite(browser, both_pass()))
  for (retry, status) in [(good[0], Status.flaky), (good[1], Status.failed)] {
    run = run_of([suite("firefox", broken()), retry], Rules {}, good, ["firefox", "chromium"])
    expect setup_status(run) == status
  }
}

test "gained passes are listed among its own, in the order of the reports" {
  own = cart(passing("classMethod"))
  files = [both_pass(), broken(), own, suite("all", own + both_pass())]
  expect summary.text(run_of(files, baseline: [both_pass()]))
    .contains("Cart > classMethod (failed in 2.xml; passed in 1.xml, 3.xml, 4.xml)")
}
