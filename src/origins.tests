import ./merged
import ./runs { Rules }
import ./samples { passing, run_of, statuses, suite }

const works = "<testcase classname='Cart' name='t'/>"

// The names are from the outermost in.
pub fn nested(path: Str, case: Str = works) -> Text {
  var xml = "{case}"
  for _, name in reverse path.split('/').list() { xml = suite(name, xml) }
  xml
}

pub fn report(paths: Str) -> Text { suite("", paths.words().map(path => nested(path)).join("")) }

pub fn merge_of(files: [Text], separate: [Text] = []) -> Text {
  merged.xml(run_of(files, separate: separate))
}

test "a test that was listed in several places is expected in the first" {
  good = merge_of([report("chromium"), report("firefox")])
  expect statuses(run_of([report("firefox webkit")], Rules {}, [good], ["chromium", "firefox"]))
    == ["chromium > Cart > t: never_ran", "firefox > Cart > t: passed", "webkit > Cart > t: passed"]
}

test "an origin isn't handed on if it would be another test's" {
  files = [merge_of([report("chromium")]), report("chromium firefox")]
  run = run_of(files, baseline: [merge_of(files)])
  expect run.last_good.size == 3 and run.verdict == :passed
}

test "a test that never ran keeps its origin" {
  first = run_of([suite("Db", passing("opens"))], baseline: [merge_of([report("chromium")])])
  good = merge_of([merged.xml(first), report("retry")])
  expect run_of([suite("Db", passing("opens")), report("chromium firefox")], baseline: [
    good,
  ]).verdict == :passed
}
