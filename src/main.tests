// These tests run the real main on a simulated machine.
import json
import server/scenarios { CommandResult, check_all_or_nothing, read_file, run_command, write_file }
import ./samples { boom, failing, node_case, node_failure, passing, shop, suite }

// Runs a scene on a machine that has a few reports already.
pub fn with_tool(scene: fn()) {
  scenarios.run(main, autostart: false, () => {
    write_file("first.xml", suite("linux", suite("Cart", passing("adds") + failing("totals"))))
    write_file("retry.xml", suite("retry", suite("Cart", passing("totals"))))
    write_file("cut.xml", "<testsuite name='Cart'>{passing("adds")}")
    write_file("shards/1/a.xml", suite("Cart", failing("totals")))
    write_file("shards/b.XML", suite("Cart", passing("adds")))
    write_file("shards/logs/output.txt", "not a report")
    scene()
  })
}

pub fn write_report(name: Str, parts: [Text], declared: Str = "") {
  write_file(name, "<testsuites tests='{declared}'>{parts.join("\n")}</testsuites>")
}

pub fn write_browsers() {
  write_file("firefox.xml", suite("firefox", suite("A", failing("t", "boom"))))
  write_file("chromium.xml", suite("chromium", suite("A", passing("t"))))
}

pub fn write_browser_passes(name: Str, host: Str, browsers: [Str]) {
  write_report(name, browsers.map(browser => {
    "<testsuite name='{browser}' hostname='{host}'>{shop("Cart", "t")}</testsuite>"
  }))
}

pub fn exit_code(arguments: Str) -> Int { run_command("{arguments} -o out.xml").exit_code }

// Checks a command's exit code, and the lines that it prints.
pub fn expect_summary(arguments: Str, exit_code: Int, lines: [Text]) {
  expect run_command(arguments) == CommandResult { exit_code, stdout: lines.join("\n") + "\n" }
}

// Checks plan.json, whatever its spacing.
pub fn expect_plan(verdict: Str, retry: [Text] = [], stuck: [Text] = [], discard: [Text] = []) {
  lists = [("retry", retry), ("stuck", stuck), ("discard", discard)].map(
    ((key, items)) => "\"{key}\":[{items.join(",")}]"
  )
  expect read_file("plan.json") is some(text)
    and json.encode(json.decode<json.Tree>(text))
      == "\{\"verdict\":\"{verdict}\",{lists.join(",")}}"
}

pub fn refusal(reason: Str) -> CommandResult {
  CommandResult { exit_code: 2, stderr: "merge-reports: {reason}\n" }
}

pub fn unknown_separate(name: Str) -> CommandResult {
  refusal("--separate {name} isn't the suite or host of any test")
}

test "it saves the merged report and prints the summary" with scenarios {
  with_tool(() => {
    stdout = """
      Flaky (1):
        wrong (1)
          Cart > totals (failed in first.xml; passed in retry.xml)

      PASSED: 2 tests, 1 passed, 1 flaky

      """
    expect run_command("first.xml retry.xml --out out.xml") == CommandResult { stdout }
    expect read_file("out.xml") is some(xml) and xml.contains(`verdict="passed" tests="2"`)
  })
}

test "the exit code is the verdict" with scenarios {
  with_tool(() => {
    expect exit_code("retry.xml first.xml") == 0
    expect exit_code("first.xml") == 1
    expect exit_code("first.xml retry.xml --fail-on-flaky") == 1
    expect exit_code("first.xml retry.xml --separate linux") == 1
    expect exit_code("first.xml retry.xml cut.xml") == 3
  })
}

test "a missing report is a damaged one" with scenarios {
  with_tool(() => {
    result = run_command("retry.xml lost.xml -o out.xml")
    expect result.exit_code == 3 and result.stdout.contains("lost.xml: no such file or folder")
  })
}

test "there's no verdict for a wrong command line, or if the report can't be saved" with scenarios {
  with_tool(() => {
    expect exit_code("") == 2
    expect run_command("retry.xml").exit_code == 2
    expect run_command("retry.xml -o ./retry.xml") == refusal("--out is among the reports")
    expect run_command("retry.xml -o no/out.xml") == refusal(`"no/out.xml": no such file or folder`)
  })
}

test "whatever fails, the merged report is never half written" with scenarios {
  with_tool(() => {
    write_file("out.xml", "an earlier run")
    check_all_or_nothing("first.xml retry.xml -o out.xml")
  })
}

// A Node report with the one test `group > when empty > is valid`.
fn node_shard(root: Str, host: Str, group: Str, children: Str) -> Text {
  totals = "tests='1' failures='{if children.is_empty() { 0 } else { 1 }}' hostname='{host}'"
  inner = "<testsuite name='when empty' {totals}>{node_case("is valid", children)}</testsuite>"
  "<testsuites name='{root}'><testsuite name='{group}' {totals}>{inner}</testsuite></testsuites>"
}

test "all the suites around a Node test are its class" with scenarios {
  with_tool(() => {
    write_file("a.xml", node_shard("", "w1", "Cart", node_failure))
    write_file("b.xml", node_shard("", "w2", "Orders", ""))
    write_file("retry.xml", node_shard("retry", "w3", "Cart", ""))
    expect_summary("a.xml b.xml -o merged.xml", 1, [
      "Failed (1):",
      "  <n> == <n> (1)",
      "    Cart > when empty > is valid (failed in a.xml)",
      "",
      "FAILED: 2 tests, 1 passed, 1 failed",
    ])
    expect_summary("a.xml b.xml retry.xml -o good.xml", 0, [
      "Flaky (1):",
      "  <n> == <n> (1)",
      "    Cart > when empty > is valid (failed in a.xml; passed in retry.xml)",
      "",
      "PASSED: 2 tests, 1 passed, 1 flaky",
    ])
    expect read_file("good.xml") is some(xml)
      and xml.contains(`classname="Cart &gt; when empty" name="is valid"`)

    expect_summary("retry.xml --baseline good.xml -o merged.xml", 3, [
      "Never ran (1):",
      "  Orders > when empty > is valid",
      "",
      "Since the last good run: 0 new tests",
      "INCOMPLETE: 2 tests, 1 passed, 1 never ran",
    ])
    expect_summary("retry.xml --baseline good.xml --removed 'Orders > when empty' -o out.xml", 0, [
      "Removed (1):",
      "  Orders > when empty > is valid",
      "",
      "Since the last good run: 0 new tests",
      "PASSED: 1 test, 1 passed",
    ])
    expect exit_code("a.xml retry.xml --separate {each("w1", "retry")}") == 1
  })
}

test "a Node test's namesake in the same report doesn't cancel its failure" with scenarios {
  with_tool(() => {
    works = node_case("works")
    write_file("all.xml", "<testsuites>{works}{node_case("works", node_failure)}</testsuites>")
    write_file("retry.xml", "<testsuites>{works}{works}</testsuites>")
    write_file("other.xml", suite("Cart", failing("adds", "1 == 2") + passing("adds")))
    expect_summary("all.xml -o merged.xml", 1, [
      "Failed (1):",
      "  <n> == <n> (1)",
      "    works (failed in all.xml)",
      "",
      "FAILED: 1 test, 1 failed",
    ])
    expect_summary("all.xml retry.xml other.xml -o merged.xml", 0, [
      "Flaky (2):",
      "  <n> == <n> (2)",
      "    works (failed in all.xml; passed in retry.xml)",
      "    Cart > adds (failed in other.xml; passed in other.xml)",
      "",
      "PASSED: 2 tests, 2 flaky",
    ])
  })
}

test "a to-do test is an ordinary skip, even if it holds a failure" with scenarios {
  with_tool(() => {
    todo = node_case("splits", "<skipped type='todo' message='not built yet'/>{node_failure}")
    totals = "tests='2' failures='1' skipped='1' hostname='w1'"
    write_file("todo.xml", "<testsuite name='Cart' {totals}>{node_case("adds")}{todo}</testsuite>")
    expect_summary("todo.xml -o merged.xml", 0, ["PASSED: 2 tests, 1 passed, 1 skipped"])

    xml = read_file("merged.xml") else panic("it was saved")
    expect xml.contains(`<skipped message="not built yet"/>`) and not xml.contains("<failure")
  })
}

test "counts of a thousand or more are plain digits" with scenarios {
  with_tool(() => {
    cases = List.filled_by(1001, number => passing("{number}")).join("")
    write_file("many.xml", "<testsuite name='A' tests='1200'>{cases}</testsuite>")
    write_file("good.xml", suite("A", passing("0")))
    expect_summary("many.xml --baseline good.xml -o merged.xml", 3, [
      "Damaged reports (1):",
      "  many.xml: the suite A declares 1200 tests, but lists 1001",
      "",
      "Since the last good run: 1000 new tests",
      "INCOMPLETE: 1001 tests, 1001 passed, 1 damaged report",
    ])
  })
}

// A test in the class A, with no elements.
fn with_status(name: Str, status: Str, result: Str = "") -> Text {
  "<testcase classname='A' name='{name}' status='{status}' result='{result}'/>"
}

test "a status that isn't known to mean a pass is a failed attempt" with scenarios {
  with_tool(() => {
    first = ["t", "u", "v"].map(name => failing(name, "boom")) + [
      with_status("w", "Aborted"),
      with_status("x", "PASSED"),
      with_status("y", "run", "skipped"),
      with_status("z", "timedout"),
    ]
    retry = [
      with_status("t", "timedout"),
      with_status("u", "run", "skipped"),
      with_status("v", "run", "completed"),
      with_status("z", "ok"),
    ]
    write_file("first.xml", suite("A", first.join("")))
    write_file("retry.xml", suite("A", retry.join("")))
    expect_summary("first.xml retry.xml -o merged.xml", 1, [
      "Failed (3):",
      "  boom (2)",
      "    A > t (failed in first.xml, retry.xml)",
      "    A > u (failed in first.xml)",
      "  status: Aborted (1)",
      "    A > w (failed in first.xml)",
      "",
      "Flaky (2):",
      "  boom (1)",
      "    A > v (failed in first.xml; passed in retry.xml)",
      "  status: timedout (1)",
      "    A > z (failed in first.xml; passed in retry.xml)",
      "",
      "FAILED: 7 tests, 1 passed, 2 flaky, 3 failed, 1 skipped",
    ])
    expect read_file("merged.xml") is some(xml)
      and xml.contains(`<error message="status: Aborted">`)
  })
}

test "a result can fail a test, and a pass with no name damages its report" with scenarios {
  with_tool(() => {
    cases = "{failing("m.A.t", "boom")}<testcase />"
    write_file("a.xml", "<testsuite tests='2' errors='0' failures='2'>{cases}</testsuite>")
    write_file("retry.xml", suite("", passing("m.A.t")))
    write_report("c.xml", [
      with_status("t", "", "failed"),
      with_status("u", "run", "completed"),
      with_status("v", "run", "Timeout"),
      with_status("w", "notrun", "suppressed"),
    ])
    expect_summary("a.xml retry.xml c.xml -o merged.xml", 1, [
      "Damaged reports (1):",
      "  a.xml: it lists a test with no name",
      "",
      "Failed (2):",
      "  (no message) (1)",
      "    A > t (failed in c.xml)",
      "  result: Timeout (1)",
      "    A > v (failed in c.xml)",
      "",
      "Flaky (1):",
      "  boom (1)",
      "    m.A.t (failed in a.xml; passed in retry.xml)",
      "",
      "FAILED: 5 tests, 1 passed, 1 flaky, 2 failed, 1 skipped, 1 damaged report",
    ])
    expect exit_code("a.xml retry.xml") == 3
  })
}

// A Node report, with the comments that close it.
fn closed_with(body: Str, comments: [Text]) -> Text {
  "<testsuites>{body}{comments.map(comment => "\n\t<!-- {comment} -->").join("")}\n</testsuites>"
}

test "a Node report that says a test failed, but lists no failure, is damaged" with scenarios {
  with_tool(() => {
    cart = "<testsuite name='Cart' tests='1' failures='0'>{node_case("adds")}</testsuite>"
    todo = node_case("later", "<skipped type='todo'/><failure message='boom'/>")
    failed = node_case("totals", "<failure message='boom'/>")
    passed = node_case("totals")
    write_file("a.xml", closed_with(cart, ["tests 2", "fail 1", "cancelled 0"]))
    write_file("b.xml", closed_with(todo, ["tests 2", "fail 0", "cancelled 1", "todo 1"]))
    write_file("c.xml", closed_with(failed, ["tests 1", "fail 1", "cancelled 0"]))
    write_file("d.xml", closed_with(passed, [
      "may fail 2 times", "tests 1", "fail 0", "cancelled 0",
    ]))
    expect_summary("a.xml b.xml c.xml d.xml -o merged.xml", 3, [
      "Damaged reports (2):",
      "  a.xml: it declares failures, but lists none",
      "  b.xml: it declares failures, but lists none",
      "",
      "Flaky (1):",
      "  boom (1)",
      "    totals (failed in c.xml; passed in d.xml)",
      "",
      "INCOMPLETE: 3 tests, 1 passed, 1 flaky, 1 skipped, 2 damaged reports",
    ])
  })
}

test "a compiler's terminal codes don't damage a report" with scenarios {
  with_tool(() => {
    message = "&#27;[01m&#27;[Kcart.c:7:&#x1b;[m&#x1B;[K error: no total"
    details = "\x1b[?25l\x1b[2K\x1b[1Acart.c:7: \x1b[01;31m\x1b[Kerror\x1b[m\x1b[K"
    builds = "<testcase name='builds'><failure message='{message}'>{details}</failure></testcase>"
    write_file("gcc.xml", suite("A", builds + passing("links")))
    expect_summary("gcc.xml -o merged.xml", 1, [
      "Failed (1):",
      "  cart.c:<n>: error: no total (1)",
      "    A > builds (failed in gcc.xml)",
      "",
      "FAILED: 2 tests, 1 passed, 1 failed",
    ])
    expect read_file("merged.xml") is some(xml) and xml.contains(">cart.c:7: error</failure>")
  })
}

test "names that are spelled with pairs of surrogates stay apart" with scenarios {
  with_tool(() => {
    failed = ["shows &#55357;&#56832;", "hides &#xD83D;&#xde00;"]
    write_report("a.xml", failed.map(name => shop("Cart", name, boom)))
    write_report("b.xml", [
      shop("Cart", "shows &#55357;&#56877;"),
      shop("Cart", "hides 😀", "<system-out><![CDATA[only text: &#xD800;]]></system-out>"),
    ])
    expect_summary("a.xml b.xml -o merged.xml", 1, [
      "Failed (1):",
      "  boom (1)",
      "    shop.Cart > shows 😀 (failed in a.xml)",
      "",
      "Flaky (1):",
      "  boom (1)",
      "    shop.Cart > hides 😀 (failed in a.xml; passed in b.xml)",
      "",
      "FAILED: 3 tests, 1 passed, 1 flaky, 1 failed",
    ])
  })
}

test "a damaged report is still one when it's merged again, and is listed once" with scenarios {
  with_tool(() => {
    write_browsers()
    damage: List<Text> = ["Damaged reports (1):", "  webkit.xml: no such file or folder", ""]
    verdict = "INCOMPLETE: 1 test, 1 passed, 1 damaged report"
    expect_summary("chromium.xml webkit.xml -o merged.xml", 3, damage + [verdict])
    for arguments in ["merged.xml", "merged.xml webkit.xml webkit.xml"] {
      expect_summary("{arguments} -o again.xml", 3, damage + [verdict])
      expect read_file("again.xml") == read_file("merged.xml")
    }

    changes = "Since the last good run: 0 new tests"
    expect_summary(
      "chromium.xml --baseline merged.xml -o other.xml",
      3,
      damage + [changes, verdict],
    )
    expect exit_code("chromium.xml --baseline merged.xml --removed '(damaged reports)'") == 3
    expect exit_code("{each("", "chromium.xml --baseline")} merged.xml --separate webkit") == 3
  })
}
