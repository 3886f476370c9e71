// --separate: which suites and hosts it may name.
import server/scenarios { read_file, run_command, write_file }
import ../main {
  exit_code, expect_summary, refusal, unknown_separate, with_tool, write_browser_passes,
  write_browsers,
}
import ../samples { Word, Wrappers, shop, wrapped }

test "a mistyped --separate is refused, and --out is left as it was" with scenarios {
  with_tool(() => {
    write_browsers()
    write_file("merged.xml", "an earlier run")
    names = each("--separate firfox", "--separate chromium --separate firfox --separate edge")
    expect run_command("firefox.xml chromium.xml {names} -o merged.xml")
      == unknown_separate("firfox")
    expect read_file("merged.xml") == "an earlier run"
  })
}

test "files that overlap are refused before a mistyped --separate is" with scenarios {
  with_tool(() => {
    expect run_command("first.xml --separate firfox -o first.xml")
      == refusal("--out is among the reports")
  })
}

test "a --separate may be in the baseline, or in what a damaged report lost" with scenarios {
  with_tool(() => {
    write_browsers()
    names = "--separate chromium --separate webkit"
    expect_summary("chromium.xml webkit.xml {names} -o merged.xml", 3, [
      "Damaged reports (1):",
      "  webkit.xml: no such file or folder",
      "",
      "INCOMPLETE: 1 test, 1 passed, 1 damaged report",
    ])
    expect exit_code("chromium.xml --baseline webkit.xml {names}") == 3
    expect_summary("chromium.xml --baseline firefox.xml --separate firefox -o other.xml", 3, [
      "Never ran (1):",
      "  firefox > A > t",
      "",
      "Since the last good run: 1 new test",
      "INCOMPLETE: 2 tests, 1 passed, 1 never ran",
    ])
  })
}

test "--separate may name a suite or host that only a merged baseline's origins have"
    with scenarios {
  with_tool(() => {
    write_browser_passes("old.xml", "ci-1", ["chromium"])
    write_browser_passes("new.xml", "ci-2", ["firefox"])
    expect run_command("old.xml -o good.xml").exit_code == 0
    name = each("chromium", "ci-1")
    result = run_command("new.xml --baseline good.xml --separate {name} -o out.xml")
    expect result.stdout.starts_with("Never ran (1):\n  {name} > shop.Cart > t\n")
    expect result == run_command("new.xml --baseline old.xml --separate {name} -o out.xml")

    // Among the reports, it would tell nothing apart.
    expect run_command("new.xml good.xml --separate {name} -o out.xml") == unknown_separate(name)
  })
}

fn write_cart_on(name: Str, browser: Str, host: Str) {
  cases = shop("Cart", "adds") + shop("Cart", "saves")
  write_file(name, "<testsuite name='{browser}' hostname='{host}'>{cases}</testsuite>")
}

test "a browser that --separate first names is missed, until its late report comes" with scenarios {
  with_tool(() => {
    write_cart_on("old.xml", "chromium", "ci-1")
    write_cart_on("new.xml", "firefox", "ci-2")
    write_cart_on("late.xml", "chromium", "ci-3")
    expect_summary("old.xml -o good.xml", 0, ["PASSED: 2 tests, 2 passed"])

    options = "--baseline good.xml --separate chromium --separate firefox"
    expect_summary("new.xml {options} -o first.xml --retry plan.json", 3, [
      "Never ran (2):",
      "  chromium > shop.Cart > adds",
      "  chromium > shop.Cart > saves",
      "",
      "To retry (1):",
      "  worker 1: chromium > shop.Cart (whole class)",
      "",
      "Since the last good run: 2 new tests",
      "INCOMPLETE: 4 tests, 2 passed, 2 never ran",
    ])
    expect_summary("first.xml late.xml {options} -o merged.xml", 0, [
      "Since the last good run: 2 new tests",
      "PASSED: 4 tests, 4 passed",
    ])
  })
}

table Content | xml: Str                                | is_test: Bool {
  nothing     | ""                                      | false
  classless   | "<testcase name='t'/>"                  | true
  in_cart     | "<testcase classname='Cart' name='t'/>" | true
  of_node     | "<testcase classname='test' name='t'/>" | true
  own_failure | "<error/>"                              | true
}

data Branch { wrappers: Wrappers, content: Content }

fn xml_of(branches: [Branch]) -> Text {
  contents = branches.map(each => wrapped(each.content.xml, each.wrappers))
  "<testsuites>{contents.join("")}</testsuites>"
}

fn Branch.has_test_in(self, word: Word) -> Bool {
  host = @wrappers.map(each => each.host).filter(each => each != :unnamed).first()
  @content.is_test
    and word != :unnamed
    and (host == word or @wrappers.any(each => each.name == word))
}

test "a --separate is refused exactly when no test is in such a suite or on such a host" (
  report: List<Branch>,
  last_good: List<Branch>,
) with scenarios {
  with_tool(() => {
    write_file("report.xml", xml_of(report))
    write_file("good.xml", xml_of(last_good))
    for word in Word.all {
      arguments = "report.xml --baseline good.xml --separate '{word.spelling}'"
      is_known = (report + last_good).any(branch => branch.has_test_in(word))
      expect (exit_code(arguments) == 2) == not is_known
      expect exit_code("cut.xml {arguments}") != 2
    }
  })
}
