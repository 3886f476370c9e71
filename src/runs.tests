import ./samples { failing, passing, run_of, skipping, statuses, suite }

fn first_try() -> Text {
  suite("shard-1", suite("Cart", passing("adds") + failing("totals")))
}

test "a failure that passes on a retry is flaky, and the run passes" {
  run = run_of([first_try(), suite("Cart", passing("totals"))])
  expect statuses(run) == ["Cart > adds: passed", "Cart > totals: flaky"]
  expect run.verdict == :passed
}

test "flaky tests can be made to fail the run" {
  retry = suite("Cart", passing("totals"))
  expect run_of([first_try(), retry], Rules { fails_on_flaky: true }).verdict == :failed
}

test "a failure stands if its retry fails, is skipped or is of another test" {
  retry = each(failing("totals"), skipping("totals"), passing("other"))
  expect run_of([first_try(), suite("Cart", retry)]).verdict == :failed
}

fn on_host(host: Str, case: Str) -> Text {
  "<testsuite name='Login' hostname='{host}'>{case}</testsuite>"
}

test "a retry on another host is the same test" {
  run = run_of([on_host("ci-1", failing("works")), on_host("ci-2", passing("works"))])
  expect statuses(run) == ["Login > works: flaky"]
}

test "but two hosts in one report are two tests" {
  browsers = on_host("chromium", passing("works")) + on_host("firefox", failing("works"))
  expect statuses(run_of(["<testsuites>{browsers}</testsuites>"]))
    == ["chromium > Login > works: passed", "firefox > Login > works: failed"]
}

test "a truncated report stops a pass, even if another report has all of its tests" {
  whole = suite("Cart", passing("adds"))
  expect run_of([whole, whole]).verdict == :passed
  for size in 0..whole.size { expect run_of([whole, whole[..size]]).verdict == :incomplete }
}

test "a failure outranks a truncated report" {
  run = run_of([first_try(), ""])
  expect run.verdict == :failed and run.damage.map(damage => damage.report) == ["2.xml"]
}

test "a run in which nothing ran is incomplete" {
  expect run_of([]).verdict == :incomplete
  expect run_of([suite("Cart", each("", skipping("adds")))]).verdict == :incomplete
}

fn last_good() -> List<Text> {
  [suite("old", suite("Cart", passing("adds") + passing("totals")))]
}

test "a test in the baseline that has no result never ran" {
  run = run_of([suite("Cart", passing("adds") + passing("new"))], baseline: last_good())
  expect statuses(run) == ["Cart > adds: passed", "Cart > new: passed", "Cart > totals: never_ran"]
  expect run.verdict == :incomplete
}

test "a pass in the baseline doesn't make a failure flaky" {
  expect run_of([first_try()], baseline: last_good()).verdict == :failed
}

test "a truncated baseline stops a pass" {
  expect run_of([suite("Cart", passing("adds"))], baseline: ["<testsuite>"]).verdict == :incomplete
}

test "a removed test isn't expected, but counts if it runs" {
  rules = Rules { removed: Set.of([each("Cart", "Cart > totals")]) }
  expect run_of([suite("Cart", passing("adds"))], rules, last_good()).verdict == :passed
  expect run_of([first_try()], rules, last_good()).verdict == :failed
}

test "removing one test excuses no other" {
  rules = Rules { removed: Set.of([each("Car", "totals", "Cart > adds")]) }
  expect run_of([suite("Cart", passing("adds"))], rules, last_good()).verdict == :incomplete
}

test "the baseline can show that two reports' entries are different tests" {
  linux = suite("linux", suite("Cart", passing("adds")))
  mac = suite("mac", suite("Cart", passing("adds")))
  run = run_of([linux], baseline: [suite("all", linux + mac)])
  expect statuses(run) == ["linux > Cart > adds: passed", "mac > Cart > adds: never_ran"]
}
