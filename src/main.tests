// These tests run the real main on a simulated machine. This file has the helpers that they share,
// and the tests of the verdict and the output. Each other subject has a file in command/.
import json
import server/scenarios { CommandResult, check_all_or_nothing, read_file, run_command, write_file }
import ./samples { cart, failing, passing, shop, skipping, suite }

// Runs a scene on a machine that has a few reports already.
pub fn with_tool(scene: fn()) {
  scenarios.run(main, autostart: false, () => {
    write_file("first.xml", suite("linux", suite("Cart", passing("adds") + failing("totals"))))
    write_file("retry.xml", suite("retry", suite("Cart", passing("totals"))))
    write_file("cut.xml", "<testsuite name='Cart'>{passing("adds")}")
    write_file("shards/1/a.xml", suite("Cart", failing("totals")))
    write_file("shards/b.XML", suite("Cart", passing("adds")))
    write_file("shards/logs/output.txt", "not a report")
    scene()
  })
}

pub fn write_report(name: Str, parts: [Text], declared: Str = "") {
  write_file(name, "<testsuites tests='{declared}'>{parts.join("\n")}</testsuites>")
}

pub fn write_browsers() {
  write_file("firefox.xml", suite("firefox", suite("A", failing("t", "boom"))))
  write_file("chromium.xml", suite("chromium", suite("A", passing("t"))))
}

pub fn write_browser_passes(name: Str, host: Str, browsers: [Str]) {
  write_report(name, browsers.map(browser => {
    "<testsuite name='{browser}' hostname='{host}'>{shop("Cart", "t")}</testsuite>"
  }))
}

pub fn exit_code(arguments: Str) -> Int { run_command("{arguments} -o out.xml").exit_code }

// Checks a command's exit code, and the lines that it prints.
pub fn expect_summary(arguments: Str, exit_code: Int, lines: [Text]) {
  expect run_command(arguments) == CommandResult { exit_code, stdout: lines.join("\n") + "\n" }
}

// Checks plan.json, whatever its spacing.
pub fn expect_plan(verdict: Str, retry: [Text] = [], stuck: [Text] = [], discard: [Text] = []) {
  lists = [("retry", retry), ("stuck", stuck), ("discard", discard)].map(
    ((key, items)) => "\"{key}\":[{items.join(",")}]"
  )
  expect read_file("plan.json") is some(text)
    and json.encode(json.decode<json.Tree>(text))
      == "\{\"verdict\":\"{verdict}\",{lists.join(",")}}"
}

pub fn refusal(reason: Str) -> CommandResult {
  CommandResult { exit_code: 2, stderr: "merge-reports: {reason}\n" }
}

pub fn unknown_separate(name: Str) -> CommandResult {
  refusal("--separate {name} isn't the suite or host of any test")
}

test "it saves the merged report and prints the summary" with scenarios {
  with_tool(() => {
    stdout = """
      Flaky (1):
        wrong (1)
          Cart > totals (failed in first.xml; passed in retry.xml)

      PASSED: 2 tests, 1 passed, 1 flaky

      """
    expect run_command("first.xml retry.xml --out out.xml") == CommandResult { stdout }
    expect read_file("out.xml") is some(xml) and xml.contains(`verdict="passed" tests="2"`)
  })
}

const example = embed "../example/"
const readme: [u8] = embed "../README.md"

test "README.md's example runs as it's shown" with scenarios {
  with_tool(() => {
    for (name, xml) in example { write_file("example/{name}", xml) }
    arguments = "example/reports --baseline example/last-good.xml --out merged.xml"
    result = run_command(arguments)
    expect result.exit_code == 1
    expect readme.contains("merge-reports {arguments}\n")
    expect readme.contains("```\n{result.stdout}```")
  })
}

test "the exit code is the verdict" with scenarios {
  with_tool(() => {
    expect exit_code("retry.xml first.xml") == 0
    expect exit_code("first.xml") == 1
    expect exit_code("first.xml retry.xml --fail-on-flaky") == 1
    expect exit_code("first.xml retry.xml --separate linux") == 1
    expect exit_code("first.xml retry.xml cut.xml") == 3
  })
}

test "a run that only skips tests is incomplete" with scenarios {
  with_tool(() => {
    ignored = "<testcase name='saves' status='run' result='Ignored'/>"
    write_file("skips.xml", cart(skipping("adds") + ignored))
    expect_summary("skips.xml -o merged.xml", 3, ["INCOMPLETE: 2 tests, 2 skipped"])
  })
}

test "failures are grouped by their messages, however they're nested or recorded" with scenarios {
  with_tool(() => {
    adds = failing("adds", "no /tmp/run-17/db after 30ms")
    saves = "<failure message='no /var/lib/x.db after 1,200ms'/><rerunFailure message='again'/>"
    write_file("a.xml", suite("shop", cart("{adds}<testcase name='saves'>{saves}</testcase>")))

    log = "=== RUN   TestShips\n    orders_test.go:9: lost 0x7f3a\n--- FAIL: TestShips (0.00s)"
    of_go = "<failure message='Failed'>{log}</failure>"
    retries = [
      shop("Cart", "adds"),
      shop("Pay", "charges", "<flakyFailure message='no /tmp/run-18/db after 4.5ms'/>"),
      "<testcase classname='shop/orders' name='TestShips'>{of_go}</testcase>",
    ]
    write_file("b.xml", suite("retry", retries.join("")))
    expect_summary("a.xml b.xml -o merged.xml", 1, [
      "Failed (2):",
      "  no <path> after <n>ms (1)",
      "    shop.Cart > saves (failed in a.xml)",
      "  orders_test.go:<n>: lost <n> (1)",
      "    shop/orders > TestShips (failed in b.xml)",
      "",
      "Flaky (2):",
      "  no <path> after <n>ms (2)",
      "    shop.Cart > adds (failed in a.xml; passed in b.xml)",
      "    shop.Pay > charges (failed in b.xml; passed in b.xml)",
      "",
      "FAILED: 4 tests, 2 flaky, 2 failed",
    ])
  })
}

test "there's no verdict for a wrong command line, or if the report can't be saved" with scenarios {
  with_tool(() => {
    expect exit_code("") == 2
    expect run_command("retry.xml").exit_code == 2
    expect run_command("retry.xml -o ./retry.xml") == refusal("--out is among the reports")
    expect run_command("retry.xml -o no/out.xml") == refusal(`"no/out.xml": no such file or folder`)
  })
}

test "whatever fails, the merged report is never half written" with scenarios {
  with_tool(() => {
    write_file("out.xml", "an earlier run")
    check_all_or_nothing("first.xml retry.xml -o out.xml")
  })
}

test "counts of a thousand or more are plain digits" with scenarios {
  with_tool(() => {
    cases = List.filled_by(1001, number => passing("{number}")).join("")
    write_file("many.xml", "<testsuite name='A' tests='1200'>{cases}</testsuite>")
    write_file("good.xml", suite("A", passing("0")))
    expect_summary("many.xml --baseline good.xml -o merged.xml", 3, [
      "Damaged reports (1):",
      "  many.xml: the suite A declares 1200 tests, but lists 1001",
      "",
      "Since the last good run: 1000 new tests",
      "INCOMPLETE: 1001 tests, 1001 passed, 1 damaged report",
    ])
  })
}
