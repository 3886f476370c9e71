// --baseline and --removed: what a run is compared with, and the slips that are refused.
import server/scenarios { CommandResult, read_file, run_command, write_file }
import ../main { exit_code, expect_summary, refusal, with_tool, write_browser_passes, write_report }
import ../samples { failing, passing, shop, suite }

test "a merged report is the next run's baseline" with scenarios {
  with_tool(() => {
    expect run_command("first.xml retry.xml -o good.xml").exit_code == 0
    result = run_command("retry.xml --baseline good.xml -o out.xml")
    expect result.exit_code == 3 and result.stdout.starts_with("Never ran (1):\n  Cart > adds\n")
    expect exit_code("retry.xml --baseline good.xml --removed 'Cart > adds'") == 0
    expect exit_code("retry.xml --baseline lost.xml") == 3
  })
}

test "a run still passes if a class gains a package, or a test is newly skipped" with scenarios {
  with_tool(() => {
    write_report("good.xml", ["<testcase classname='Cart' name='adds'/>", shop("Pay", "charges")])
    write_report("now.xml", [
      shop("Cart", "adds"),
      shop("Pay", "charges", "<skipped/>"),
      shop("Pay", "refunds"),
    ])
    expect_summary("--baseline=good.xml now.xml -o merged.xml", 0, [
      "Newly skipped (1):",
      "  shop.Pay > charges",
      "",
      "Since the last good run: 1 new test",
      "PASSED: 3 tests, 2 passed, 1 skipped",
    ])
  })
}

test "a merged baseline expects a test in its browser, once there's another" with scenarios {
  with_tool(() => {
    write_browser_passes("old.xml", "ci-1", ["chromium"])
    write_browser_passes("new.xml", "ci-2", ["chromium", "firefox"])
    write_browser_passes("lost.xml", "", ["firefox", "webkit"])
    expect_summary("old.xml -o good.xml", 0, ["PASSED: 1 test, 1 passed"])
    expect_summary("new.xml --baseline good.xml -o merged.xml", 0, [
      "Since the last good run: 1 new test",
      "PASSED: 2 tests, 2 passed",
    ])
    expect_summary("lost.xml --baseline good.xml -o merged.xml", 3, [
      "Never ran (1):",
      "  shop.Cart > t",
      "",
      "Since the last good run: 2 new tests",
      "INCOMPLETE: 3 tests, 2 passed, 1 never ran",
    ])
  })
}

test "the baseline can be neither a report nor the output" with scenarios {
  with_tool(() => {
    expect run_command("first.xml retry.xml --baseline retry.xml -o out.xml")
      == refusal("--baseline is among the reports")
    expect run_command("first.xml --baseline retry.xml -o retry.xml")
      == refusal("--out is in the baseline")
  })
}

fn slipped_baseline(name: Str) -> CommandResult {
  refusal(
    "{name} comes straight after a baseline in its folder, and would be read as part of this run."
      + " For several baselines, repeat --baseline or name their folder."
      + " If it is a report of this run, write --baseline=FILE."
  )
}

test "the second file that a pattern gives --baseline is refused" with scenarios {
  with_tool(() => {
    write_file("old/a.xml", suite("A", passing("t")))
    write_file("old/b.xml", suite("B", passing("t") + passing("u")))
    write_report("reports/all.xml", [suite("A", passing("t")), suite("B", failing("t"))])
    expect run_command("reports --baseline old/a.xml old/b.xml -o out.xml --retry plan.json")
      == slipped_baseline("old/b.xml")
    expect read_file("out.xml") is none and read_file("plan.json") is none

    baselines = each("--baseline old", "--baseline old/a.xml --baseline old/b.xml")
    expect run_command("reports {baselines} -o out.xml").stdout
      .ends_with("FAILED: 3 tests, 1 passed, 1 failed, 1 never ran\n")
  })
}

// `file_in` is the folder that holds it, if it's a file.
table Operand | path: Str              | file_in: Str {
  at_top      | "first.xml"            | "."
  dotted      | "./retry.xml"          | "."
  old         | "old/a.xml"            | "old"
  beside      | "old/b.xml"            | "old"
  roundabout  | "shards/../old//c.xml" | "old"
  below       | "old/more/d.xml"       | "old/more"
  folder      | "old/empty"            | ""
  missing     | "old/lost.xml"         | ""
}

test "a report is refused exactly when it's straight after --baseline and a file in its folder"
    with scenarios {
  with_tool(() => {
    for name in ["a.xml", "b.xml", "c.xml", "more/d.xml", "empty/log.txt"] {
      write_file("old/{name}", suite("Cart", passing("adds")))
    }

    good = each(Operand.all)
    for report in Operand.all.filter(other => other != good) {
      slip =
        run_command("-o out.xml shards --baseline cut.xml --baseline {good.path} {report.path}")
      if good.file_in == report.file_in and not good.file_in.is_empty() {
        expect slip == slipped_baseline(report.path)
      } else {
        expect slip.exit_code != 2
      }
    }
  })
}

test "any other way to give a baseline and a report in one folder is accepted" with scenarios {
  with_tool(() => {
    for name in ["--baseline", "--fail-on-flaky"] {
      write_file(name, suite("Cart", passing("adds")))
    }

    for arguments in [
      "--baseline=retry.xml first.xml",
      "first.xml --baseline retry.xml",
      "--baseline retry.xml --fail-on-flaky first.xml",
      "--baseline retry.xml -- first.xml",
      "-- --baseline first.xml cut.xml",
      "--removed=--baseline first.xml cut.xml",
    ] {
      expect run_command("-o out.xml {arguments}").exit_code == 1
    }
  })
}
