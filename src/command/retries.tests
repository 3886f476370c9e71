// --retry and --workers: the plan, and what comes of following it.
import server/scenarios { read_file, run_command, write_file }
import ../main { exit_code, expect_plan, expect_summary, refusal, with_tool, write_report }
import ../samples { boom, failing, node_case, passing, shop, suite }

test "--retry saves a plan with every key and every verdict, and changes nothing else"
    with scenarios {
  with_tool(() => {
    for (reports, verdict) in [("retry.xml", "passed"), ("cut.xml", "incomplete")] {
      plain = run_command("{reports} -o plain.xml")
      expect run_command("{reports} -o out.xml --retry plan.json --workers 1000") == plain
      expect read_file("out.xml") == read_file("plain.xml")
      expect_plan(verdict)
    }

    expect exit_code("first.xml --retry plan.json") == 1
    expect_plan("failed", [`{"worker":1,"suites":[],"class":"Cart","name":"totals"}`])
  })
}

test "a wrong --workers or --retry is refused by name, and nothing is written" with scenarios {
  with_tool(() => {
    (arguments, option) = each(
      ("first.xml --workers 1", "--workers"),
      ("first.xml --retry plan.json --workers 0", "--workers"),
      ("first.xml --retry plan.json --workers -1", "--workers"),
      ("first.xml --retry plan.json --workers 1001", "--workers"),
      ("first.xml --retry ./out.xml", "--retry"),
      ("first.xml --retry first.xml", "--retry"),
      ("first.xml plan.json --retry plan.json", "--retry"),
      ("shards --retry shards/plan.json", "--retry"),
      ("retry.xml --baseline first.xml --retry first.xml", "--retry"),
      ("retry.xml --baseline shards --retry shards/plan.json", "--retry"),
    )

    files = ["out.xml", "plan.json", "shards/plan.json", "first.xml"]
    before = files.map(name => read_file(name))
    result = run_command("{arguments} -o out.xml")
    expect result.exit_code == 2
      and result.stdout == ""
      and result.stderr.lines()[0].contains(option)
    expect files.map(name => read_file(name)) == before
  })
}

test "if the plan can't be saved, there's no verdict, and --out is left as it was" with scenarios {
  with_tool(() => {
    write_file("out.xml", "an earlier run")
    expect run_command("retry.xml -o out.xml --retry no/plan.json")
      == refusal(`"no/plan.json": no such file or folder`)
    expect read_file("out.xml") == "an earlier run"
  })
}

test "following a plan for two workers makes the run pass" with scenarios {
  with_tool(() => {
    adds = shop("Cart", "adds", time: "9.0")
    refunds = shop("Orders", "refunds", time: "1.0")
    joins = shop("Users", "joins", time: "1.0")
    write_report("good.xml", [
      adds,
      shop("Cart", "saves", time: "2.0"),
      refunds,
      shop("Orders", "ships", time: "2.0"),
      shop("Pay", "charges", time: "4.0"),
      joins,
    ])
    failed = [shop("Cart", "saves", boom, "60.0"), shop("Users", "leaves", boom, "2.0")]
    write_report("one.xml", [adds, failed[0], joins, failed[1]])
    write_report("cut.xml", [refunds], declared: "2")
    options = "--baseline good.xml -o merged.xml --retry plan.json --workers 2"
    expect_summary("one.xml cut.xml lost.xml {options}", 1, [
      "Damaged reports (2):",
      "  cut.xml: a suite declares 2 tests, but lists 1",
      "  lost.xml: no such file or folder",
      "",
      "Failed (2):",
      "  boom (2)",
      "    shop.Cart > saves (failed in one.xml)",
      "    shop.Users > leaves (failed in one.xml)",
      "",
      "Never ran (2):",
      "  shop.Orders > ships",
      "  shop.Pay > charges",
      "",
      "To retry (4):",
      "  worker 1: shop.Pay (whole class)",
      "  worker 1: shop.Users > leaves",
      "  worker 2: shop.Cart > saves",
      "  worker 2: shop.Orders (whole class)",
      "",
      "To discard (2):",
      "  cut.xml",
      "  lost.xml",
      "",
      "Since the last good run: 1 new test",
      "FAILED: 7 tests, 3 passed, 2 failed, 2 never ran, 2 damaged reports",
    ])

    write_report("w1.xml", [shop("Pay", "charges"), shop("Users", "leaves")])
    write_report("w2.xml", [
      shop("Cart", "saves"),
      shop("Orders", "refunds"),
      shop("Orders", "ships"),
    ])
    expect_summary("one.xml w1.xml w2.xml {options}", 0, [
      "Flaky (2):",
      "  boom (2)",
      "    shop.Cart > saves (failed in one.xml; passed in w2.xml)",
      "    shop.Users > leaves (failed in one.xml; passed in w1.xml)",
      "",
      "Since the last good run: 1 new test",
      "PASSED: 7 tests, 5 passed, 2 flaky",
    ])
  })
}

test "a browser's class is retried by itself, and so is each test with no class" with scenarios {
  with_tool(() => {
    cart = [shop("Cart", "adds"), shop("Cart", "saves")]
    chromium = cart.map(case => suite("chromium", case))
    slow = suite("chromium", shop("Cart", "adds", "<failure message='slow'/>"))
    write_report("good.xml", chromium + cart.map(case => suite("firefox", case)))
    write_report("firefox.xml", [
      suite("firefox", suite("shop.Cart", "<error message='browser crashed'/>")),
    ])
    write_report("chromium.xml", [slow] + chromium)
    write_report("node.xml", [node_case("parses", boom), node_case("prints", boom)])
    arguments = "firefox.xml chromium.xml node.xml --baseline good.xml --separate firefox"
      + " --separate chromium --fail-on-flaky -o merged.xml --retry plan.json --workers 5"
    expect_summary(arguments, 1, [
      "Failed (3):",
      "  boom (2)",
      "    parses (failed in node.xml)",
      "    prints (failed in node.xml)",
      "  browser crashed (1)",
      "    firefox > shop.Cart > (the suite itself) (failed in firefox.xml)",
      "",
      "Flaky (1):",
      "  slow (1)",
      "    chromium > shop.Cart > adds (failed in chromium.xml; passed in chromium.xml)",
      "",
      "Never ran (2):",
      "  firefox > shop.Cart > adds",
      "  firefox > shop.Cart > saves",
      "",
      "To retry (3):",
      "  worker 1: firefox > shop.Cart (whole class)",
      "  worker 2: parses",
      "  worker 3: prints",
      "",
      "Since the last good run: 2 new tests",
      "FAILED: 7 tests, 1 passed, 1 flaky, 3 failed, 2 never ran",
    ])
    expect_plan("failed", [
      `{"worker":1,"suites":["firefox"],"class":"shop.Cart","name":null}`,
      `{"worker":2,"suites":[],"class":"","name":"parses"}`,
      `{"worker":3,"suites":[],"class":"","name":"prints"}`,
    ])
    expect run_command("chromium.xml --baseline good.xml -o merged.xml --retry good.xml")
      == refusal("--retry is in the baseline")
  })
}

test "a report that's named twice is discarded once" with scenarios {
  with_tool(() => {
    expect exit_code(
      "lost.xml cut.xml lost.xml retry.xml cut.xml --baseline first.xml --retry plan.json"
    ) == 3
    adds = `{"worker":1,"suites":[],"class":"Cart","name":"adds"}`
    expect_plan("incomplete", [adds], discard: [`"lost.xml"`, `"cut.xml"`])
  })
}

test "a cut report is kept while only such reports show that a due test failed" with scenarios {
  with_tool(() => {
    write_file("good.xml", suite("Old", passing("t") + passing("u")))
    write_file("a.xml", "<testsuite name='New'>{failing("t", "boom")}")
    write_file("b.xml", "<testsuite name='Old'>{failing("u", "boom")}")
    write_file("w1.xml", suite("Old", passing("t") + failing("u", "boom")))
    write_file("w2.xml", "<testsuite name='New'><testcase name='t'><fail")
    options = "--baseline good.xml --retry plan.json -o merged.xml"
    cut = "XML syntax error on line 1: unexpected EOF"
    expect_summary("a.xml b.xml w1.xml w2.xml {options}", 1, [
      "Damaged reports (3):",
      "  a.xml: {cut}",
      "  b.xml: {cut}",
      "  w2.xml: {cut}",
      "",
      "Failed (2):",
      "  boom (2)",
      "    New > t (failed in a.xml)",
      "    Old > u (failed in b.xml, w1.xml)",
      "",
      "To retry (2):",
      "  worker 1: New (whole class)",
      "  worker 1: Old > u",
      "",
      "To discard (2):",
      "  b.xml",
      "  w2.xml",
      "",
      "Since the last good run: 1 new test",
      "FAILED: 3 tests, 1 passed, 2 failed, 3 damaged reports",
    ])

    write_report("w3.xml", [suite("New", passing("t")), suite("Old", passing("u"))])
    expect_summary("a.xml w1.xml w3.xml {options}", 3, [
      "Damaged reports (1):",
      "  a.xml: {cut}",
      "",
      "Flaky (2):",
      "  boom (2)",
      "    New > t (failed in a.xml; passed in w3.xml)",
      "    Old > u (failed in w1.xml; passed in w3.xml)",
      "",
      "To discard (1):",
      "  a.xml",
      "",
      "Since the last good run: 1 new test",
      "INCOMPLETE: 3 tests, 1 passed, 2 flaky, 1 damaged report",
    ])
    expect_summary("w1.xml w3.xml {options}", 0, [
      "Flaky (1):",
      "  boom (1)",
      "    Old > u (failed in w1.xml; passed in w3.xml)",
      "",
      "Since the last good run: 1 new test",
      "PASSED: 3 tests, 2 passed, 1 flaky",
    ])
  })
}
