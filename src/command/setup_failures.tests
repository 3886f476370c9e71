// How the failure of a class's setup is cleared, retried or stuck.
import server/scenarios
import ../main { expect_plan, expect_summary, with_tool, write_report }
import ../samples { boom, shop, suite }

const setup_error = "<error message='database not ready'/>"
const setup_failure = "<failure message='database not ready'/>"

test "a retry of the whole class clears a setup failure, if there's a baseline" with scenarios {
  with_tool(() => {
    all = [
      shop("Cart", "adds"),
      shop("Cart", "saves"),
      shop("Orders", "refunds"),
      shop("Pay", "charges"),
    ]
    write_report("good.xml", all)
    write_report("retry.xml", all)
    write_report("first.xml", [
      suite("shop.Cart", setup_error),
      shop("Orders", "initializationError", setup_failure),
      shop("Pay", "", setup_error),
    ])
    expect_summary("first.xml retry.xml --baseline good.xml -o merged.xml", 0, [
      "Flaky (3):",
      "  database not ready (3)",
      "    shop.Cart > (the suite itself) (failed in first.xml; passed in retry.xml)",
      "    shop.Orders > initializationError (failed in first.xml; passed in retry.xml)",
      "    shop.Pay (failed in first.xml; passed in retry.xml)",
      "",
      "Since the last good run: 0 new tests",
      "PASSED: 7 tests, 4 passed, 3 flaky",
    ])
    expect_summary("retry.xml --baseline merged.xml -o next.xml --retry plan.json", 0, [
      "Since the last good run: 0 new tests",
      "PASSED: 4 tests, 4 passed",
    ])
    expect_plan("passed")

    write_report("cut.xml", [shop("Users", "joins"), shop("Users", "leaves", boom)], declared: "3")
    expect_summary("first.xml retry.xml cut.xml -o next.xml --retry plan.json", 1, [
      "Damaged reports (1):",
      "  cut.xml: a suite declares 3 tests, but lists 2",
      "",
      "Failed (4):",
      "  database not ready (3)",
      "    shop.Cart > (the suite itself) (failed in first.xml)",
      "    shop.Orders > initializationError (failed in first.xml)",
      "    shop.Pay (failed in first.xml)",
      "  boom (1)",
      "    shop.Users > leaves (failed in cut.xml)",
      "",
      "To retry (1):",
      "  worker 1: shop.Users > leaves",
      "",
      "Stuck (3):",
      "  shop.Cart > (the suite itself)",
      "  shop.Orders > initializationError",
      "  shop.Pay",
      "",
      "FAILED: 9 tests, 5 passed, 4 failed, 1 damaged report",
    ])
    expect_plan(
      "failed",
      [`{"worker":1,"suites":[],"class":"shop.Users","name":"leaves"}`],
      [
        `{"suites":[],"class":"shop.Cart","name":"(the suite itself)"}`,
        `{"suites":[],"class":"shop.Orders","name":"initializationError"}`,
        `{"suites":[],"class":"shop.Pay","name":""}`,
      ],
    )
  })
}

test "the baseline says which setup failures are cleared, retried, stuck or tests" with scenarios {
  with_tool(() => {
    ran = [shop("Cart", "adds"), shop("Orders", "refunds"), shop("Pay", "charges")]
    others = [shop("Cart", "saves"), shop("Orders", "ships"), shop("Pay", "classMethod")]
    write_report("good.xml", ran[..] + others)
    write_report("retry.xml", ran)
    write_report("first.xml", [
      shop("Cart", "classMethod", setup_failure),
      shop("Orders", "executionError", setup_failure),
      shop("Pay", "classMethod", boom),
      suite("shard-2", setup_error),
    ])
    arguments = "first.xml retry.xml --baseline good.xml --removed 'shop.Orders > ships'"
      + " -o merged.xml --retry plan.json"
    expect_summary(arguments, 1, [
      "Failed (3):",
      "  database not ready (2)",
      "    shard-2 > (the suite itself) (failed in first.xml)",
      "    shop.Cart > classMethod (failed in first.xml)",
      "  boom (1)",
      "    shop.Pay > classMethod (failed in first.xml)",
      "",
      "Flaky (1):",
      "  database not ready (1)",
      "    shop.Orders > executionError (failed in first.xml; passed in retry.xml)",
      "",
      "Never ran (1):",
      "  shop.Cart > saves",
      "",
      "To retry (2):",
      "  worker 1: shop.Cart (whole class)",
      "  worker 1: shop.Pay > classMethod",
      "",
      "Stuck (1):",
      "  shard-2 > (the suite itself)",
      "",
      "Removed (1):",
      "  shop.Orders > ships",
      "",
      "Since the last good run: 0 new tests",
      "FAILED: 8 tests, 3 passed, 1 flaky, 3 failed, 1 never ran",
    ])
  })
}
