// Builds reports for the other tests.
import ./origins
import ./reports { Report }
import ./runs { Rules, Run }

pub fn suite(name: Str, body: Str) -> Text { "<testsuite name='{name}'>{body}</testsuite>" }

pub fn passing(name: Str) -> Text { "<testcase name='{name}'/>" }

pub fn skipping(name: Str) -> Text { "<testcase name='{name}'><skipped/></testcase>" }

pub fn failing(name: Str, message: Str = "wrong") -> Text {
  "<testcase name='{name}'><failure message='{message}'/></testcase>"
}

// Merges files named 1.xml, 2.xml and so on.
pub fn run_of(
  files: [Text],
  rules: Rules = Rules {},
  baseline: [Text] = [],
  separate: [Text] = [],
) -> Run {
  var reports = List<Report>()
  for index, xml in files { reports.push(Report.read("{index + 1}.xml", xml)) }
  var last_good = baseline.map(xml => Report.read("good.xml", xml))
  naming = origins.learn_naming(reports, edit last_good, separate)
  runs.merge(reports, last_good, naming, rules)
}

// These two are as `node --test` writes them.
pub fn node_case(name: Str, children: Str = "") -> Text {
  "<testcase name='{name}' classname='test'>{children}</testcase>"
}

pub const node_failure = "<failure type='testCodeFailure' message='1 == 2'>at line 3</failure>"

// These names could be taken for parts of one another, or for the classname that Node gives.
pub table Word | spelling: Str {
  unnamed      | ""
  cart         | "Cart"
  shop         | "shop"
  dotted       | "shop.Cart"
  generic      | "test"
}
