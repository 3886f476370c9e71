// Mixes Node entries with others, in classes that could be taken for one another, and compares the
// merge with a slow model of NOTES.md. A wrong match here would hide a lost test or a failure.
import ./attempts { Status }
import ./merged
import ./samples { node_case, run_of, suite }

// `adds_to` has the classes to which this one only adds a package, with the longest first.
table Class | spelling: Str   | adds_to: Str {
  bare      | "Cart"          | ""
  shop      | "shop.Cart"     | "Cart"
  com_shop  | "com.shop.Cart" | "shop.Cart Cart"
  workshop  | "workshop.Cart" | "Cart"
  prefixed  | "MyCart"        | ""
}

type Name = adds | saves

data Listing { class: Class, name: Name = :adds, is_node: Bool, has_failed: Bool = false }

fn Listing.label(self) -> Text { "{@class.spelling} > {@name.name}" }

fn xml_of(listings: [Listing]) -> Text {
  cases = listings.map(each => {
    (class, name) = (each.class.spelling, each.name.name)
    children = if each.has_failed { "<failure/>" } else { "" }
    if each.is_node { return suite(class, node_case(name, children)) }
    "<testcase classname='{class}' name='{name}'>{children}</testcase>"
  })

  "<testsuites>{cases.join("")}</testsuites>"
}

fn modeled_status(label: Str, reports: [List<Listing>]) -> Status {
  var has_failed = false, has_passed = false
  for report in reports {
    tries = report.filter(each => each.label() == label)
    has_node_failure = tries.any(each => each.is_node and each.has_failed)
    for each in tries {
      if each.has_failed { has_failed = true }
      if not each.has_failed and not (each.is_node and has_node_failure) { has_passed = true }
    }
  }

  if not has_failed { :passed } else if has_passed { :flaky } else { :failed }
}

// Returns the labels of the baseline's tests that a new test stands for.
fn modeled_matches(current: [Listing], expected: [Listing]) -> Set<Text> {
  ran = current.map(each => each.label())
  good = expected.map(each => each.label())
  of_node = (current + expected).filter(each => each.is_node).map(each => each.label())
  var matches = Set<Text>()
  for each in current {
    if good.has(each.label()) or of_node.has(each.label()) { continue }
    shorter = each.class.adds_to.words().map(class => "{class} > {each.name.name}")
    missing = shorter.first_where(
      label => good.has(label) and not ran.has(label) and not of_node.has(label)
    ) else continue
    matches.add(missing)
  }

  matches
}

fn expect_as_modeled(reports: [List<Listing>], last_good: [List<Listing>], is_merged: Bool) {
  current = reports.flat_map(report => report)
  expected = last_good.flat_map(report => report)
  matches = modeled_matches(current, expected)
  var statuses = Map.of(current, each => (each.label(), modeled_status(each.label(), reports)))
  for label in expected.map(each => each.label()) {
    if not statuses.has(label) and not matches.has(label) { statuses[label] = :never_ran }
  }

  var baseline = last_good.map(report => xml_of(report))
  if is_merged { baseline = [merged.xml(run_of(baseline))] }

  run = run_of(reports.map(report => xml_of(report)), baseline: baseline)
  expect Map.of(run.sorted_tests(), test => (test.id.label(), test.status)) == statuses
  expect run.tests.size == statuses.size

  // The harm, whatever the rule is: fewer tests than last time can't make a pass.
  count_before = Set.of(expected.map(each => each.label())).size
  expect run.last_good.size == count_before
  expect run.verdict != :passed or Set.of(current.map(each => each.label())).size >= count_before
}

test "mixed reports and baselines are matched as the model says" (
  reports: List<List<Listing>>,
  last_good: List<List<Listing>>,
  is_merged: Bool,
) {
  expect_as_modeled(reports, last_good, is_merged)
}

// Drawn runs seldom lack just the test that a wrong match would hide.
test "so is every run of one or two tests, against every baseline of one or two" {
  kinds = Class.all.flat_map(class => [false, true].map(is_node => Listing { class, is_node }))
  var pairs = List<List<Listing>>()
  for at, first in kinds {
    for second in kinds[at..] { pairs.push([first, second]) }
  }

  report = each(pairs)
  for good in pairs { expect_as_modeled([report], [good], is_merged: true) }
}
