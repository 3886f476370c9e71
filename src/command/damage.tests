// Reports that are missing or damaged.
import server/scenarios { read_file, run_command, write_file }
import ../main { exit_code, expect_summary, with_tool, write_browsers, write_report }
import ../samples { node_case, passing, suite }

test "a missing report is a damaged one" with scenarios {
  with_tool(() => {
    result = run_command("retry.xml lost.xml -o out.xml")
    expect result.exit_code == 3 and result.stdout.contains("lost.xml: no such file or folder")
  })
}

test "a damaged report is given one reason, and its tests still count" with scenarios {
  with_tool(() => {
    nameless_and_failed = "<testcase classname='test'/><!-- fail 1 -->"
    write_report("a.xml", [node_case("a"), nameless_and_failed], declared: "3")
    write_report("b.xml", [node_case("b"), nameless_and_failed], declared: "2")
    write_file("c.xml", "<testsuite name='C' tests='many'>{passing("t")}</testsuite>")
    write_file("d.xml", suite("D", passing("t") + passing("u&#xD800;")))
    write_file("e.xml", suite("E", passing("t")) + suite("F", passing("t")))
    expect_summary("a.xml b.xml c.xml d.xml e.xml -o merged.xml", 3, [
      "Damaged reports (5):",
      "  a.xml: a suite declares 3 tests, but lists 2",
      "  b.xml: it declares failures, but lists none",
      "  c.xml: the suite C has a total that isn't a count",
      "  d.xml: XML syntax error on line 1: illegal character code U+D800",
      "  e.xml: it has more than one root element",
      "",
      "INCOMPLETE: 5 tests, 5 passed, 5 damaged reports",
    ])
  })
}

test "a damaged report is still one when it's merged again, and is listed once" with scenarios {
  with_tool(() => {
    write_browsers()
    damage: List<Text> = ["Damaged reports (1):", "  webkit.xml: no such file or folder", ""]
    verdict = "INCOMPLETE: 1 test, 1 passed, 1 damaged report"
    expect_summary("chromium.xml webkit.xml -o merged.xml", 3, damage + [verdict])
    for arguments in ["merged.xml", "merged.xml webkit.xml webkit.xml"] {
      expect_summary("{arguments} -o again.xml", 3, damage + [verdict])
      expect read_file("again.xml") == read_file("merged.xml")
    }

    changes = "Since the last good run: 0 new tests"
    expect_summary(
      "chromium.xml --baseline merged.xml -o other.xml",
      3,
      damage + [changes, verdict],
    )
    expect exit_code("chromium.xml --baseline merged.xml --removed '(damaged reports)'") == 3
    expect exit_code("{each("", "chromium.xml --baseline")} merged.xml --separate webkit") == 3
  })
}
