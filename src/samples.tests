// Builds reports for the other tests.
import ./renesting { renest }
import ./reports { Report }
import ./runs { Rules, Run }

pub fn suite(name: Str, body: Str) -> Text { "<testsuite name='{name}'>{body}</testsuite>" }

pub fn cart(body: Str) -> Text { suite("Cart", body) }

pub fn passing(name: Str) -> Text { "<testcase name='{name}'/>" }

pub fn skipping(name: Str) -> Text { "<testcase name='{name}'><skipped/></testcase>" }

pub fn failing(name: Str, message: Str = "wrong") -> Text {
  "<testcase name='{name}'><failure message='{message}'/></testcase>"
}

// A test in the package shop.
pub fn shop(class: Str, name: Str, children: Str = "", time: Str = "") -> Text {
  "<testcase classname='shop.{class}' name='{name}' time='{time}'>{children}</testcase>"
}

pub const boom = "<failure message='boom'/>"

// Reads files named 1.xml, 2.xml and so on.
pub fn reports_of(files: [Text]) -> List<Report> {
  List.filled_by(files.size, at => Report.read("{at + 1}.xml", files[at]))
}

// Merges as the command does, which includes nesting a merged baseline anew.
pub fn run_from(
  reports: [Report],
  rules: Rules = Rules {},
  baseline: [Report] = [],
  separate: [Text] = [],
) -> Run {
  renested = renest(baseline, reports, separate)
  runs.merge(reports, renested.baseline, renested.naming, rules)
}

// The same, from each file's XML.
pub fn run_of(
  files: [Text],
  rules: Rules = Rules {},
  baseline: [Text] = [],
  separate: [Text] = [],
) -> Run {
  run_from(reports_of(files), rules, baseline.map(xml => Report.read("good.xml", xml)), separate)
}

// Each test's label and status, in the merged report's order.
pub fn statuses(run: Run) -> List<Text> {
  run.sorted_tests().map(test => "{test.id.label()}: {test.status.name}")
}

// These two are as `node --test` writes them.
pub fn node_case(name: Str, children: Str = "") -> Text {
  "<testcase name='{name}' classname='test'>{children}</testcase>"
}

pub const node_failure = "<failure type='testCodeFailure' message='1 == 2'>at line 3</failure>"

// These names could be taken for parts of one another, or for the classname that Node gives.
pub table Word | spelling: Str {
  unnamed      | ""
  cart         | "Cart"
  shop         | "shop"
  dotted       | "shop.Cart"
  generic      | "test"
}

pub type SuiteTag = testsuite | testsuites

// A suite to generate around a test. A list of them is from the innermost out.
pub data Wrapper { tag: SuiteTag, name: Word, host: Word }

pub type Wrappers = List<Wrapper> where it.size <= 3

pub fn wrapped(body: Str, wrappers: [Wrapper]) -> Text {
  var xml = "{body}"
  for each in wrappers {
    names = "name='{each.name.spelling}' hostname='{each.host.spelling}'"
    xml = "<{each.tag.name} {names}>{xml}</{each.tag.name}>"
  }

  xml
}
