// Folders of reports, and the other XML files in them that are ignored.
import server/scenarios { read_file, run_command, write_file }
import ../main { exit_code, expect_plan, expect_summary, refusal, unknown_separate, with_tool }
import ../samples { boom, shop, suite }

test "a folder stands for the .xml files below it" with scenarios {
  with_tool(() => {
    result = run_command("shards/ -o out.xml")
    expect result.stdout.contains("Cart > totals (failed in shards/1/a.xml)")
    expect result.stdout.ends_with("FAILED: 2 tests, 1 passed, 1 failed\n")
    expect exit_code("retry.xml --baseline shards") == 3
  })
}

test "a folder with no reports is a damaged report" with scenarios {
  with_tool(() => {
    result = run_command("retry.xml shards/logs -o out.xml")
    expect result.exit_code == 3 and result.stdout.contains("shards/logs: it has no .xml files")
  })
}

test "a folder of reports can't hold the output or the baseline" with scenarios {
  with_tool(() => {
    expect run_command("shards -o shards/out.xml") == refusal("--out is among the reports")
    expect run_command("shards --baseline shards/b.XML -o out.xml")
      == refusal("--baseline is among the reports")
    expect run_command("shards/b.XML --baseline shards -o out.xml")
      == refusal("--baseline is among the reports")
  })
}

const coverage = """
  <?xml version="1.0" ?>
  <!DOCTYPE coverage SYSTEM "coverage-04.dtd">
  <coverage line-rate="0.9"><packages/></coverage>
  """

fn write_cart(name: Str, of_saves: Str = "") {
  write_file(name, suite("shop", shop("Cart", "adds") + shop("Cart", "saves", of_saves)))
}

test "a folder's other XML files are ignored, and only the summary names them" with scenarios {
  with_tool(() => {
    write_cart("reports/cart.xml")
    write_file("reports/site/coverage.xml", coverage)
    write_file(
      "reports/checkstyle.xml",
      """
        <checkstyle>
        <!-- not a <testsuite> -->
        <file name="Cart.java"><error message="too long"/><![CDATA[<testcase name="x"/>]]></file>
        </checkstyle>
        """,
    )
    write_file(
      "reports/failsafe-summary.xml",
      """
        <?xml version="1.0" encoding="UTF-8"?>
        <failsafe-summary result="null" timeout="false">
        <completed>2</completed><errors>0</errors><failures>0</failures><skipped>0</skipped>
        </failsafe-summary>
        """,
    )
    expect_summary("{each("reports", "reports/ reports")} -o merged.xml", 0, [
      "Ignored files (3):",
      "  reports/checkstyle.xml",
      "  reports/failsafe-summary.xml",
      "  reports/site/coverage.xml",
      "",
      "PASSED: 2 tests, 2 passed",
    ])
    expect_summary("merged.xml -o again.xml", 0, ["PASSED: 2 tests, 2 passed"])
    expect run_command("reports --separate firefx -o merged.xml") == unknown_separate("firefx")
  })
}

test "a baseline's ignored files are listed last, and the plan discards none" with scenarios {
  with_tool(() => {
    write_cart("reports/cart.xml", "<failure message='disk full'/>")
    write_cart("good/cart.xml")
    for folder in ["reports", "good"] { write_file("{folder}/coverage.xml", coverage) }
    expect_summary("--baseline good reports --retry plan.json -o merged.xml", 1, [
      "Ignored files (2):",
      "  reports/coverage.xml",
      "  good/coverage.xml",
      "",
      "Failed (1):",
      "  disk full (1)",
      "    shop.Cart > saves (failed in reports/cart.xml)",
      "",
      "To retry (1):",
      "  worker 1: shop.Cart > saves",
      "",
      "Since the last good run: 0 new tests",
      "FAILED: 2 tests, 1 passed, 1 failed",
    ])
    expect_plan("failed", [`{"worker":1,"suites":[],"class":"shop.Cart","name":"saves"}`])
  })
}

test "a named folder whose files are all ignored is a damaged report" with scenarios {
  with_tool(() => {
    write_cart("shard-1/cart.xml")
    write_file("shard-2/coverage.xml", coverage)
    expect_summary("shard-1 {each("", "--baseline")} shard-2 -o merged.xml", 3, [
      "Damaged reports (1):",
      "  shard-2: it has no test reports",
      "",
      "Ignored files (1):",
      "  shard-2/coverage.xml",
      "",
      "INCOMPLETE: 2 tests, 2 passed, 1 damaged report",
    ])
  })
}

test "a file that lists a test, or may have been cut before one, isn't ignored" with scenarios {
  with_tool(() => {
    wrong_root = "its root is <results>, not a test suite"
    (xml, reason) = each(
      ("<results><run>{shop("Pay", "charges", boom)}</run></results>", wrong_root),
      ("<results><run>", wrong_root),
      ("<testsuite name='sh", "XML syntax error on line 1: unexpected EOF"),
      ("<?xml version='1.0'?>\n", "it ends before any test suite begins"),
      ("", "it ends before any test suite begins"),
    )

    write_cart("reports/cart.xml")
    write_file("reports/coverage.xml", coverage)
    write_file("reports/wrapped.xml", xml)
    expect_summary("reports -o merged.xml", 3, [
      "Damaged reports (1):",
      "  reports/wrapped.xml: {reason}",
      "",
      "Ignored files (1):",
      "  reports/coverage.xml",
      "",
      "INCOMPLETE: 2 tests, 2 passed, 1 damaged report",
    ])
  })
}

test "other XML that's named on the command line is a damaged report" with scenarios {
  with_tool(() => {
    write_cart("cart.xml")
    write_file("coverage.xml", coverage)
    expect_summary("cart.xml {each("", "--baseline")} coverage.xml -o merged.xml", 3, [
      "Damaged reports (1):",
      "  coverage.xml: its root is <coverage>, not a test suite",
      "",
      "INCOMPLETE: 2 tests, 2 passed, 1 damaged report",
    ])
  })
}

test "a named file isn't ignored where a folder holds it too" with scenarios {
  with_tool(() => {
    write_file("site/coverage.xml", coverage)
    reason = "its root is <coverage>, not a test suite"
    expect_summary("{each("site site/coverage.xml", "site/coverage.xml site")} -o merged.xml", 3, [
      "Damaged reports (1):",
      "  site/coverage.xml: {reason}",
      "",
      "INCOMPLETE: 0 tests, 1 damaged report",
    ])
    expect_summary("site ./site/coverage.xml -o merged.xml", 3, [
      "Damaged reports (2):",
      "  site/coverage.xml: {reason}",
      "  ./site/coverage.xml: {reason}",
      "",
      "INCOMPLETE: 0 tests, 2 damaged reports",
    ])
  })
}

table Filling    | xml: Str                                  | is_other: Bool {
  passes         | "<testsuite name='A'><testcase name='t'/></testsuite>" | false
  passes_another | "<testsuite name='B'><testcase name='t'/></testsuite>" | false
  failure        | "<testsuite name='A'><testcase name='t' status='fail'/></testsuite>" | false
  no_tests       | "<testsuites/>"                           | false
  wrapped        | "<results><testcase name='t'/></results>" | false
  cut            | "<results>"                               | false
  empty          | ""                                        | false
  coverage       | "<coverage/>"                             | true
  style          | "<checkstyle><error/><!-- <testcase/> --></checkstyle>" | true
}

table Folder | path: Str {
  first      | "one"
  nested     | "one/site"
  second     | "two"
  baseline   | "good"
}

data Placed { folder: Folder, filling: Filling }

fn as_if_emptied(text: Str) -> Text {
  text.replace("it has no test reports", "it has no .xml files")
}

test "ignored files change neither the verdict, the plan nor the merged report" (
  files: List<Placed>,
) with scenarios {
  with_tool(() => {
    names = List.filled_by(files.size, at => "{files[at].folder.path}/{at.zero_pad(6)}.xml")
    for folder in Folder.all { write_file("{folder.path}/log.txt", "") }
    for at, file in files {
      if not file.filling.is_other { write_file(names[at], file.filling.xml) }
    }

    arguments = "one two one/site --baseline good -o out.xml --retry plan.json --workers 2"
    without = run_command(arguments)
    (some(plan), some(xml)) =
      (read_file("plan.json"), read_file("out.xml")) else panic("both were saved")

    var ignored = List<Text>()
    for folder in Folder.all {
      for at, file in files {
        if file.folder != folder or not file.filling.is_other { continue }
        write_file(names[at], file.filling.xml)
        ignored.push("  {names[at]}\n")
      }
    }

    result = run_command(arguments)
    expect result.exit_code == without.exit_code and read_file("plan.json") == plan
    expect read_file("out.xml").map(text => as_if_emptied(text)) == xml

    section = "Ignored files ({ignored.size}):\n{ignored.join("")}\n"
    expect result.stdout.contains(section) == not ignored.is_empty()
    expect as_if_emptied(result.stdout.replace(section, "")) == without.stdout
  })
}
