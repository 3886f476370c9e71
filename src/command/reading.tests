// How a report's outcomes and text are read.
import server/scenarios { read_file, write_file }
import ../main { exit_code, expect_summary, with_tool, write_report }
import ../samples { boom, failing, passing, shop, suite }

// A test in the class A, with no elements.
fn with_status(name: Str, status: Str, result: Str = "") -> Text {
  "<testcase classname='A' name='{name}' status='{status}' result='{result}'/>"
}

test "a status that isn't known to mean a pass is a failed attempt" with scenarios {
  with_tool(() => {
    first = ["t", "u", "v"].map(name => failing(name, "boom")) + [
      with_status("w", "Aborted"),
      with_status("x", "PASSED"),
      with_status("y", "run", "skipped"),
      with_status("z", "timedout"),
    ]
    retry = [
      with_status("t", "timedout"),
      with_status("u", "run", "skipped"),
      with_status("v", "run", "completed"),
      with_status("z", "ok"),
    ]
    write_file("first.xml", suite("A", first.join("")))
    write_file("retry.xml", suite("A", retry.join("")))
    expect_summary("first.xml retry.xml -o merged.xml", 1, [
      "Failed (3):",
      "  boom (2)",
      "    A > t (failed in first.xml, retry.xml)",
      "    A > u (failed in first.xml)",
      "  status: Aborted (1)",
      "    A > w (failed in first.xml)",
      "",
      "Flaky (2):",
      "  boom (1)",
      "    A > v (failed in first.xml; passed in retry.xml)",
      "  status: timedout (1)",
      "    A > z (failed in first.xml; passed in retry.xml)",
      "",
      "FAILED: 7 tests, 1 passed, 2 flaky, 3 failed, 1 skipped",
    ])
    expect read_file("merged.xml") is some(xml)
      and xml.contains(`<error message="status: Aborted">`)
  })
}

test "a result can fail a test, and a pass with no name damages its report" with scenarios {
  with_tool(() => {
    cases = "{failing("m.A.t", "boom")}<testcase />"
    write_file("a.xml", "<testsuite tests='2' errors='0' failures='2'>{cases}</testsuite>")
    write_file("retry.xml", suite("", passing("m.A.t")))
    write_report("c.xml", [
      with_status("t", "", "failed"),
      with_status("u", "run", "completed"),
      with_status("v", "run", "Timeout"),
      with_status("w", "notrun", "suppressed"),
    ])
    expect_summary("a.xml retry.xml c.xml -o merged.xml", 1, [
      "Damaged reports (1):",
      "  a.xml: it lists a test with no name",
      "",
      "Failed (2):",
      "  (no message) (1)",
      "    A > t (failed in c.xml)",
      "  result: Timeout (1)",
      "    A > v (failed in c.xml)",
      "",
      "Flaky (1):",
      "  boom (1)",
      "    m.A.t (failed in a.xml; passed in retry.xml)",
      "",
      "FAILED: 5 tests, 1 passed, 1 flaky, 2 failed, 1 skipped, 1 damaged report",
    ])
    expect exit_code("a.xml retry.xml") == 3
  })
}

test "a compiler's terminal codes don't damage a report" with scenarios {
  with_tool(() => {
    message = "&#27;[01m&#27;[Kcart.c:7:&#x1b;[m&#x1B;[K error: no total"
    details = "\x1b[?25l\x1b[2K\x1b[1Acart.c:7: \x1b[01;31m\x1b[Kerror\x1b[m\x1b[K"
    builds = "<testcase name='builds'><failure message='{message}'>{details}</failure></testcase>"
    write_file("gcc.xml", suite("A", builds + passing("links")))
    expect_summary("gcc.xml -o merged.xml", 1, [
      "Failed (1):",
      "  cart.c:<n>: error: no total (1)",
      "    A > builds (failed in gcc.xml)",
      "",
      "FAILED: 2 tests, 1 passed, 1 failed",
    ])
    expect read_file("merged.xml") is some(xml) and xml.contains(">cart.c:7: error</failure>")
  })
}

test "names that are spelled with pairs of surrogates stay apart" with scenarios {
  with_tool(() => {
    failed = ["shows &#55357;&#56832;", "hides &#xD83D;&#xde00;"]
    write_report("a.xml", failed.map(name => shop("Cart", name, boom)))
    write_report("b.xml", [
      shop("Cart", "shows &#55357;&#56877;"),
      shop("Cart", "hides 😀", "<system-out><![CDATA[only text: &#xD800;]]></system-out>"),
    ])
    expect_summary("a.xml b.xml -o merged.xml", 1, [
      "Failed (1):",
      "  boom (1)",
      "    shop.Cart > shows 😀 (failed in a.xml)",
      "",
      "Flaky (1):",
      "  boom (1)",
      "    shop.Cart > hides 😀 (failed in a.xml; passed in b.xml)",
      "",
      "FAILED: 3 tests, 1 passed, 1 flaky, 1 failed",
    ])
  })
}
