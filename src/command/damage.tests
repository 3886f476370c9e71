// Reports that are missing or damaged.
import server/scenarios { read_file, run_command }
import ../main { exit_code, expect_summary, with_tool, write_browsers }

test "a missing report is a damaged one" with scenarios {
  with_tool(() => {
    result = run_command("retry.xml lost.xml -o out.xml")
    expect result.exit_code == 3 and result.stdout.contains("lost.xml: no such file or folder")
  })
}

test "a damaged report is still one when it's merged again, and is listed once" with scenarios {
  with_tool(() => {
    write_browsers()
    damage: List<Text> = ["Damaged reports (1):", "  webkit.xml: no such file or folder", ""]
    verdict = "INCOMPLETE: 1 test, 1 passed, 1 damaged report"
    expect_summary("chromium.xml webkit.xml -o merged.xml", 3, damage + [verdict])
    for arguments in ["merged.xml", "merged.xml webkit.xml webkit.xml"] {
      expect_summary("{arguments} -o again.xml", 3, damage + [verdict])
      expect read_file("again.xml") == read_file("merged.xml")
    }

    changes = "Since the last good run: 0 new tests"
    expect_summary(
      "chromium.xml --baseline merged.xml -o other.xml",
      3,
      damage + [changes, verdict],
    )
    expect exit_code("chromium.xml --baseline merged.xml --removed '(damaged reports)'") == 3
    expect exit_code("{each("", "chromium.xml --baseline")} merged.xml --separate webkit") == 3
  })
}
