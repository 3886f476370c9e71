// Reports from `node --test`.
import server/scenarios { read_file, write_file }
import ../main { exit_code, expect_summary, with_tool }
import ../samples { boom, failing, node_case, node_failure, passing, suite }

// A Node report with the one test `group > when empty > is valid`.
fn node_shard(root: Str, host: Str, group: Str, children: Str) -> Text {
  totals = "tests='1' failures='{if children.is_empty() { 0 } else { 1 }}' hostname='{host}'"
  inner = "<testsuite name='when empty' {totals}>{node_case("is valid", children)}</testsuite>"
  "<testsuites name='{root}'><testsuite name='{group}' {totals}>{inner}</testsuite></testsuites>"
}

test "all the suites around a Node test are its class" with scenarios {
  with_tool(() => {
    write_file("a.xml", node_shard("", "w1", "Cart", node_failure))
    write_file("b.xml", node_shard("", "w2", "Orders", ""))
    write_file("retry.xml", node_shard("retry", "w3", "Cart", ""))
    expect_summary("a.xml b.xml -o merged.xml", 1, [
      "Failed (1):",
      "  <n> == <n> (1)",
      "    Cart > when empty > is valid (failed in a.xml)",
      "",
      "FAILED: 2 tests, 1 passed, 1 failed",
    ])
    expect_summary("a.xml b.xml retry.xml -o good.xml", 0, [
      "Flaky (1):",
      "  <n> == <n> (1)",
      "    Cart > when empty > is valid (failed in a.xml; passed in retry.xml)",
      "",
      "PASSED: 2 tests, 1 passed, 1 flaky",
    ])
    expect read_file("good.xml") is some(xml)
      and xml.contains(`classname="Cart &gt; when empty" name="is valid"`)

    expect_summary("retry.xml --baseline good.xml -o merged.xml", 3, [
      "Never ran (1):",
      "  Orders > when empty > is valid",
      "",
      "Since the last good run: 0 new tests",
      "INCOMPLETE: 2 tests, 1 passed, 1 never ran",
    ])
    expect_summary("retry.xml --baseline good.xml --removed 'Orders > when empty' -o out.xml", 0, [
      "Removed (1):",
      "  Orders > when empty > is valid",
      "",
      "Since the last good run: 0 new tests",
      "PASSED: 1 test, 1 passed",
    ])
    expect exit_code("a.xml retry.xml --separate {each("w1", "retry")}") == 1
  })
}

test "a Node test's namesake in the same report doesn't cancel its failure" with scenarios {
  with_tool(() => {
    works = node_case("works")
    write_file("all.xml", "<testsuites>{works}{node_case("works", node_failure)}</testsuites>")
    write_file("retry.xml", "<testsuites>{works}{works}</testsuites>")
    write_file("other.xml", suite("Cart", failing("adds", "1 == 2") + passing("adds")))
    expect_summary("all.xml -o merged.xml", 1, [
      "Failed (1):",
      "  <n> == <n> (1)",
      "    works (failed in all.xml)",
      "",
      "FAILED: 1 test, 1 failed",
    ])
    expect_summary("all.xml retry.xml other.xml -o merged.xml", 0, [
      "Flaky (2):",
      "  <n> == <n> (2)",
      "    works (failed in all.xml; passed in retry.xml)",
      "    Cart > adds (failed in other.xml; passed in other.xml)",
      "",
      "PASSED: 2 tests, 2 flaky",
    ])
  })
}

test "a to-do test is an ordinary skip, even if it holds a failure" with scenarios {
  with_tool(() => {
    todo = node_case("splits", "<skipped type='todo' message='not built yet'/>{node_failure}")
    totals = "tests='2' failures='1' skipped='1' hostname='w1'"
    write_file("todo.xml", "<testsuite name='Cart' {totals}>{node_case("adds")}{todo}</testsuite>")
    expect_summary("todo.xml -o merged.xml", 0, ["PASSED: 2 tests, 1 passed, 1 skipped"])

    xml = read_file("merged.xml") else panic("it was saved")
    expect xml.contains(`<skipped message="not built yet"/>`) and not xml.contains("<failure")
  })
}

// A Node report, with the comments that close it.
fn closed_with(body: Str, comments: [Text]) -> Text {
  "<testsuites>{body}{comments.map(comment => "\n\t<!-- {comment} -->").join("")}\n</testsuites>"
}

test "a Node report that says a test failed, but lists no failure, is damaged" with scenarios {
  with_tool(() => {
    cart = "<testsuite name='Cart' tests='1' failures='0'>{node_case("adds")}</testsuite>"
    todo = node_case("later", "<skipped type='todo'/><failure message='boom'/>")
    failed = node_case("totals", "<failure message='boom'/>")
    passed = node_case("totals")
    write_file("a.xml", closed_with(cart, ["tests 2", "fail 1", "cancelled 0"]))
    write_file("b.xml", closed_with(todo, ["tests 2", "fail 0", "cancelled 1", "todo 1"]))
    write_file("c.xml", closed_with(failed, ["tests 1", "fail 1", "cancelled 0"]))
    write_file("d.xml", closed_with(passed, [
      "may fail 2 times", "tests 1", "fail 0", "cancelled 0",
    ]))
    expect_summary("a.xml b.xml c.xml d.xml -o merged.xml", 3, [
      "Damaged reports (2):",
      "  a.xml: it declares failures, but lists none",
      "  b.xml: it declares failures, but lists none",
      "",
      "Flaky (1):",
      "  boom (1)",
      "    totals (failed in c.xml; passed in d.xml)",
      "",
      "INCOMPLETE: 3 tests, 1 passed, 1 flaky, 1 skipped, 2 damaged reports",
    ])
  })
}
