import ./reports { Report }
import ./samples { failing, passing, run_of, suite }

fn mixed_run() -> Run {
  first = """
    <testsuite name="shard" tests="1">
      <testcase classname="Cart" name="totals" time="1.0004">
        <failure type="Assert" message="1 &lt; &quot;2&quot;&#10;">at 7</failure>
        <system-out>log</system-out>
      </testcase>
      <testcase classname="Cart" name="adds" time="0.25"><error message="slow"/></testcase>
      <testcase classname="Cart" name="saves"><skipped message="later"/></testcase>
      <testcase classname="Api" name="starts"><error/></testcase>
    </testsuite>
    """
  retry = suite("Cart", "<testcase name='adds' time='0.5'/>" + failing("totals", "again"))
  login = suite("Login", passing("works"))
  run_of([first, retry, suite("all", suite("linux", login) + suite("mac", login))])
}

const mixed_xml: [u8] = embed "../test/data/mixed.xml"

test "each test is listed once, under totals that count it" {
  expect xml(mixed_run()) == mixed_xml.utf8_lossy()
}

test "merging a merged report changes nothing" {
  once = xml(mixed_run())
  expect xml(run_of([once])) == once
}

test "a merged report shows the damage, and can't pass when it's merged again" {
  text = xml(run_of([suite("Cart", passing("adds")), "<testsuite"]))
  expect text.contains(`<testsuites verdict="incomplete" tests="2" failures="0" errors="1"`)
  expect text.contains(`<testcase classname="(damaged reports)" name="2.xml"`)
  expect run_of([text]).verdict == :incomplete
}

test "any text can be written" (name: Text, reason: Text) {
  run = Run { ..run_of([]), damage: [Damage { report: name, reason }] }
  report = Report.read("merged.xml", xml(run))
  expect report.damage is none and report.entries.is_empty()
  expect report.listed_damage.map(each => each.report) == [name]
}

test "a test that never ran is an error, until a late report has its result" {
  late = suite("Cart", passing("adds"))
  text = xml(run_of([suite("Db", passing("opens"))], baseline: [late]))
  expect text.contains(`<testsuite name="Cart" tests="1" failures="0" errors="1"`)
  expect xml(run_of([text])) == text
  expect xml(run_of([text, late]))
    .contains(`verdict="passed" tests="2" failures="0" errors="0" skipped="0" flakes="0"`)
}

test "times add up, even past the longest Duration" {
  cases = ["a", "b"].map(name => "<testcase name='{name}' time='1000000000000'/>")
  expect xml(run_of([suite("Cart", cases.join(""))])).count(`time="2000000000000.000"`) == 2
}

test "a test's output is written once, however many of its checks failed" {
  failures = "<failure message='wrong'/>".repeat(3)
  case = "<testcase name='adds'>{failures}<system-out>the log</system-out></testcase>"
  expect xml(run_of([suite("Cart", case)])).count("the log") == 1
}

test "a failure keeps its details and output, however it's recorded" {
  log = "<system-out>the cause</system-out>"
  case = each(
    "<testcase status='failed'>{log}</testcase>",
    "<testcase><failure>{log}</failure></testcase>",
    "<testcase><rerunFailure/>{log}</testcase>",
    "<testcase><failure><actual>the cause</actual></failure></testcase>",
  )

  expect xml(run_of([suite("Cart", case)])).count("the cause") == 1
}

fn damage_lines(run: Run) -> List<Text> { run.damage.map(each => "{each.report}: {each.reason}") }

fn listing(name: Str, reason: Str) -> Text {
  xml(Run { ..run_of([]), damage: [Damage { report: name, reason }] })
}

test "each damaged report has its first reason, from the reports and then the baselines" {
  files = [listing("2.xml", "first"), "", "", listing("3.xml", "later")]
  expect damage_lines(run_of(files, baseline: [listing("2.xml", "last"), listing("a.xml", "lost")]))
    == ["2.xml: first", "3.xml: it ends before any test suite begins", "a.xml: lost"]
}

test "a merged report that's cut is damaged, and so are those that it lists" {
  expect damage_lines(run_of([listing("a.xml", "lost").trim().trim_suffix("</testsuites>")]))
    == ["1.xml: XML syntax error on line 8: unexpected EOF", "a.xml: lost"]
}

test "damage that an earlier version took for a test is damage again" {
  (children, reason) = each(
    ("<error type='DamagedReport' message='cut'/><rerunError type='DamagedReport'/>", "cut"),
    ("<error type='merge-reports.NeverRan'/>", "it was damaged in an earlier run"),
  )

  case = "<testcase classname='(damaged reports)' name='a.xml'>{children}</testcase>"
  run = run_of([suite("(damaged reports)", case)])
  expect damage_lines(run) == ["a.xml: {reason}"] and run.tests.is_empty()
}

test "a real failure is never taken for damage" {
  (class, children) = each(
    ("Cart", "<error type='DamagedReport'/>"),
    ("(damaged reports)", "<error/>"),
    ("(damaged reports)", "<error type='DamagedReport'/><failure/>"),
  )

  run = run_of([suite("all", "<testcase classname='{class}' name='a.xml'>{children}</testcase>")])
  expect run.verdict == :failed and run.damage.is_empty()
}
