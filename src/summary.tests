import ./runs { Rules }
import ./samples { failing, passing, run_of, skipping, suite }

test "a clean run takes one line" {
  expect text(run_of([suite("Cart", passing("adds") + skipping("saves"))]))
    == "PASSED: 2 tests, 1 passed, 1 skipped\n"
}

test "failures are grouped by their masked messages, apart from the flaky tests" {
  first = suite("Cart", failing("adds", "wanted 3") + failing("loads", "no /tmp/a after 5s"))
  second = suite("Db", failing("opens", "no /var/b after 31.5s") + failing("locks", "busy"))
  retry = suite("all", suite("Db", passing("locks") + failing("opens", "something else")))
  expect text(run_of([first, second, retry, ""])) == """
    Damaged reports (1):
      4.xml: it ends before any test suite begins

    Failed (3):
      no <path> after <n>s (2)
        Cart > loads (failed in 1.xml)
        Db > opens (failed in 2.xml, 3.xml)
      wanted <n> (1)
        Cart > adds (failed in 1.xml)

    Flaky (1):
      busy (1)
        Db > locks (failed in 2.xml; passed in 3.xml)

    FAILED: 4 tests, 1 flaky, 3 failed, 1 damaged report

    """
}

test "a failure with no useful message is described by its details or its type" {
  details = "=== RUN   TestAdd\n    cart_test.go:9: wrong\n--- FAIL: TestAdd (0.00s)"
  expect message_of(Failure { message: "Failed", details }) == "cart_test.go:9: wrong"
  expect message_of(Failure { kind: "Timeout" }) == "Timeout"
  expect message_of(Failure {}) == "(no message)"
}

test "long messages are shortened, but grouped by all of their text" {
  long = "x".repeat(200)
  lines = text(run_of([suite("Cart", failing("a", "{long}y") + failing("b", "{long}z"))])).lines()
  expect lines.count(line => line == "  {long}... (1)") == 2
}

test "a name can't forge a verdict" {
  lines = text(run_of([suite("Cart", failing("a&#10;PASSED: 1 test"))])).lines()
  expect not lines.any(line => line.starts_with("PASSED"))
}

test "the run is compared with the last good one" {
  before = passing("kept") + passing("lost") + passing("gone") + passing("off") + skipping("wip")
  now = passing("kept") + passing("new") + skipping("off") + skipping("wip")
  rules = Rules { removed: Set.of(["Cart > gone"]) }
  expect text(run_of([suite("Cart", now)], rules, [suite("Cart", before)])) == """
    Never ran (1):
      Cart > lost

    Newly skipped (1):
      Cart > off

    Removed (1):
      Cart > gone

    Since the last good run: 1 new test
    INCOMPLETE: 5 tests, 2 passed, 2 skipped, 1 never ran

    """
}

test "a thousand damaged reports are counted in plain digits" {
  expect text(run_of(List.filled(1000, ""))).lines().last()
    == "INCOMPLETE: 0 tests, 1000 damaged reports"
}

test "different messages stay apart, even with no space before their paths" {
  (first, second) = each(("无法打开", "无法删除"), ("NotFound:", "Denied:"))
  cases = failing("a", "{first}/tmp/a.txt") + failing("b", "{second}/tmp/b.txt")
  lines = text(run_of([suite("Cart", cases)])).lines()
  expect lines.has("  {first}<path> (1)") and lines.has("  {second}<path> (1)")
}
