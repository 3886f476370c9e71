import ./merged
import ./runs { Rules }
import ./samples { failing, node_case, passing, run_of, statuses, suite }

const works = "<testcase classname='Cart' name='t'/>"

// The names are from the outermost in.
fn nested(path: Str, case: Str = works) -> Text {
  var xml = "{case}"
  for _, name in reverse path.split('/').list() { xml = suite(name, xml) }
  xml
}

fn report(paths: Str) -> Text { suite("", paths.words().map(path => nested(path)).join("")) }

fn merge_of(files: [Text], separate: [Text] = []) -> Text {
  merged.xml(run_of(files, separate: separate))
}

test "a test that was listed in several places is expected in the first" {
  good = merge_of([report("chromium"), report("firefox")])
  expect statuses(run_of([report("firefox webkit")], Rules {}, [good], ["chromium", "firefox"]))
    == ["chromium > Cart > t: never_ran", "firefox > Cart > t: passed", "webkit > Cart > t: passed"]
}

test "shards and hosts don't begin to tell namesakes apart" {
  good = merge_of([report("ci-1/linux/chromium"), report("ci-2/linux/firefox")], ["firefox"])
  files = [report("ci-3/linux/chromium"), report("ci-1/linux/firefox")]
  expect statuses(run_of(files, Rules {}, [good], ["chromium", "firefox"]))
    == ["chromium > Cart > t: passed", "firefox > Cart > t: passed"]
}

test "a merged report with no origins is read as it's nested" {
  good = merge_of([report("chromium")]).replace(` listed-in="chromium"`, "")
  expect statuses(run_of([report("chromium firefox")], baseline: [good]))
    == ["Cart > t: never_ran", "chromium > Cart > t: passed", "firefox > Cart > t: passed"]
}

test "so is one that has been put inside other suites" {
  case = "<testcase classname='Cart' name='t' listed-in='chromium'/>"
  good = suite("", nested("linux", case) + nested("mac", case))
  expect statuses(run_of([report("linux")], Rules {}, [good], ["chromium"]))
    == ["linux > Cart > t: passed", "mac > Cart > t: never_ran"]
}

test "and one among the reports, whose test may have failed in another place than its origin" {
  first = merge_of(["chromium", "firefox"].map(name => nested("{name}/Cart", failing("t"))))
  expect statuses(run_of([first, report("chromium")], separate: ["chromium"]))
    == ["Cart > t: failed", "chromium > Cart > t: passed"]
}

test "an origin isn't handed on if it would be another test's" {
  files = [merge_of([report("chromium")]), report("chromium firefox")]
  run = run_of(files, baseline: [merge_of(files)])
  expect run.last_good.size == 3 and run.verdict == :passed
}

test "a test that never ran keeps its origin" {
  first = run_of([suite("Db", passing("opens"))], baseline: [merge_of([report("chromium")])])
  good = merge_of([merged.xml(first), report("retry")])
  expect run_of([suite("Db", passing("opens")), report("chromium firefox")], baseline: [
    good,
  ]).verdict == :passed
}

test "a class may be spelled in full just as its test gains a namesake" {
  dotted = suite("shop.Cart", passing("u"))
  run = run_of([report("shop web"), dotted], baseline: [merge_of([report("shop")])])
  expect statuses(run)
    == ["shop.Cart > t: passed", "shop.Cart > u: passed", "web > Cart > t: passed"]
}

test "a test goes to the class that its origin spells, whatever namesakes it has gained" {
  web_cart = suite("web.Cart", passing("t"))
  namesakes = each(
    suite("shop.Cart", node_case("t")),
    nested("linux", web_cart) + nested("mac", web_cart) + suite("shop.Cart", passing("u")),
  )

  run = run_of([suite("", namesakes + nested("shop"))], baseline: [merge_of([report("shop")])])
  expect run.verdict == :passed
}
