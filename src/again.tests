// A merged report, merged again by itself, gives the same verdict and counts. The runs here are
// full of names that a merged report uses for marks of its own, or that XML can't give back.
import ./merged
import ./reports { Report }
import ./runs { Rules, Run }
import ./samples { run_from }
import ./summary

table FileName | spelling: Str {
  plain        | "a.xml"
  other        | "b & c.xml"
  spaced       | " a.xml"
  wide_spaced  | "a.xml\u{3000}"
  with_bell    | "a\x07.xml"
  with_escape  | "a\x1b.xml"
  encoded      | "%20a.xml"
}

// A merged report has to mark some of these as exact, when they're classes.
table Name | spelling: Str {
  unnamed  | ""
  cart     | "Cart"
  generic  | "test"
  damage   | "(damaged reports)"
}

table Result        | xml: Str {
  pass              | "/>"
  timed_out         | "status='timedout'/>"
  failure           | "><failure/></testcase>"
  flaky             | "><flakyError/></testcase>"
  skip              | "><skipped/></testcase>"
  todo              | "><skipped type='todo'/><failure/></testcase>"
  like_damage       | "><error type='DamagedReport'/></testcase>"
  like_damage_rerun | "><rerunError type='DamagedReport'/></testcase>"
  never_ran         | "><error type='merge-reports.NeverRan'/></testcase>"
  like_never_ran    | "><error type='merge-reports.NeverRan'/><system-out/></testcase>"
}

data Listing { host: Name, suite: Name, class: Name, result: Result }

table Ending  | xml: Str {
  whole       | "</testsuites>"
  cut         | ""
  says_failed | "<!-- fail 1 --></testsuites>"
}

data File { name: FileName, listings: List<Listing>, ending: Ending }

fn File.read(self) -> Report {
  suites = @listings.map(each => {
    case = "<testcase classname='{each.class.spelling}' name='a.xml' {each.result.xml}"
    "<testsuite name='{each.suite.spelling}' hostname='{each.host.spelling}'>{case}</testsuite>"
  })

  Report.read(@name.spelling, "<testsuites>{suites.join("")}{@ending.xml}")
}

fn verdict_line(run: Run) -> Text {
  summary.text(run).lines().last() else panic("there's a verdict")
}

fn expect_same_again(files: [File], baseline: [File], separate: [Name], rules: Rules) {
  reports = files.map(file => file.read())
  last_good = baseline.map(file => file.read())
  first = run_from(reports, rules, last_good, separate.map(word => "{word.spelling}"))
  written = Report.read("merged.xml", merged.xml(first))
  again = run_from([written], rules)
  expect verdict_line(again) == verdict_line(first)
  expect again.damage == first.damage
  expect Set.of(first.damage.map(each => each.report)).size == first.damage.size

  // As a baseline, it has the same damage, and no more tests.
  later = run_from([], rules, [written])
  expect later.damage == first.damage and later.tests.size == first.tests.size
}

test "any run's merged report gives the same verdict, counts and damage" (
  files: List<File>,
  baseline: List<File>,
  separate: List<Name>,
  fails_on_flaky: Bool,
) {
  expect_same_again(files, baseline, separate, Rules { fails_on_flaky })
}

// In a drawn run, a second entry of the same test often hides what became of the first.
test "so does that of any one entry, as a report or as a baseline" {
  (suite, class) = (each(Name.all), each(Name.all))
  for result in Result.all {
    listing = Listing { host: :unnamed, suite, class, result }
    file = File { name: :plain, listings: [listing], ending: :whole }
    expect_same_again([file], [], [], Rules {})
    expect_same_again([], [file], [], Rules {})
  }
}

test "and that of damaged reports with any names" {
  files = FileName.all.map(name => File { name, listings: [], ending: :cut })
  expect_same_again(files, [], [], Rules {})
  expect run_from(files.map(file => file.read())).damage.size == files.size
}
