import ./origins { merge_of, nested, report }
import ./runs { Rules }
import ./samples { failing, node_case, passing, run_of, statuses, suite }

test "shards and hosts don't begin to tell namesakes apart" {
  good = merge_of([report("ci-1/linux/chromium"), report("ci-2/linux/firefox")], ["firefox"])
  files = [report("ci-3/linux/chromium"), report("ci-1/linux/firefox")]
  expect statuses(run_of(files, Rules {}, [good], ["chromium", "firefox"]))
    == ["chromium > Cart > t: passed", "firefox > Cart > t: passed"]
}

test "a merged report with no origins is read as it's nested" {
  good = merge_of([report("chromium")]).replace(` listed-in="chromium"`, "")
  expect statuses(run_of([report("chromium firefox")], baseline: [good]))
    == ["Cart > t: never_ran", "chromium > Cart > t: passed", "firefox > Cart > t: passed"]
}

test "so is one that has been put inside other suites" {
  case = "<testcase classname='Cart' name='t' listed-in='chromium'/>"
  good = suite("", nested("linux", case) + nested("mac", case))
  expect statuses(run_of([report("linux")], Rules {}, [good], ["chromium"]))
    == ["linux > Cart > t: passed", "mac > Cart > t: never_ran"]
}

test "and one among the reports, whose test may have failed in another place than its origin" {
  first = merge_of(["chromium", "firefox"].map(name => nested("{name}/Cart", failing("t"))))
  expect statuses(run_of([first, report("chromium")], separate: ["chromium"]))
    == ["Cart > t: failed", "chromium > Cart > t: passed"]
}

test "a class may be spelled in full just as its test gains a namesake" {
  dotted = suite("shop.Cart", passing("u"))
  run = run_of([report("shop web"), dotted], baseline: [merge_of([report("shop")])])
  expect statuses(run)
    == ["shop.Cart > t: passed", "shop.Cart > u: passed", "web > Cart > t: passed"]
}

test "a test moves if its suite now tells it apart, even one that then joins its class" {
  files = [report("web"), suite("shop.Cart", passing("u"))]
  expect statuses(run_of(files, Rules {}, [merge_of([report("shop")])], ["shop"]))
    == ["Cart > t: passed", "shop.Cart > t: never_ran", "shop.Cart > u: passed"]
}

test "a test goes to the class that its origin spells, whatever namesakes it has gained" {
  web_cart = suite("web.Cart", passing("t"))
  namesakes = each(
    suite("shop.Cart", node_case("t")),
    nested("linux", web_cart) + nested("mac", web_cart) + suite("shop.Cart", passing("u")),
  )

  run = run_of([suite("", namesakes + nested("shop"))], baseline: [merge_of([report("shop")])])
  expect run.verdict == :passed
}
