// Makes up reports as `node --test` writes them, and compares their merge with a slow model that's
// written from the rules for Node entries.
import ./attempts { Status }
import ./merged
import ./runs { Rules }
import ./samples { Word, failing, node_case, node_failure, passing, run_of, statuses, suite }

type Groups = List<Word> where it.size <= 3
type Name = works | saves

table Result        | children: Str {
  pass              | ""
  failure           | "<failure/>"
  skip              | "<skipped type='skipped'/>"
  skip_and_failure  | "<skipped type='skipped'/><failure/>"
  todo              | "<skipped type='todo'/>"
  todo_and_failure  | "<skipped type='todo'/><failure/>"
  todo_among_others | "<error/><skipped/><skipped type='todo'/><flakyFailure/>"
}

data Try { groups: Groups, name: Name, result: Result }
data Shard { root: Word, host: Word, tries: List<Try> }

fn xml_of(shard: Shard, ending: Str = "") -> Text {
  var body = ""
  for each in shard.tries {
    var nested = node_case(each.name.name, each.result.children)
    totals = "tests='1' failures='{if each.result.children.contains("<failure") { 1 } else { 0 }}'"
    for _, group in reverse each.groups {
      nested = "<testsuite name='{group.spelling}' {totals}>{nested}</testsuite>"
    }

    body += nested
  }

  names = "name='{shard.root.spelling}' hostname='{shard.host.spelling}'"
  "<testsuites {names}>{body}{ending}</testsuites>"
}

fn title_of(each: Try) -> (Text, Text) {
  named = each.groups.filter(group => group != :unnamed).map(group => "{group.spelling}")
  (named.join(" > "), "{each.name.name}")
}

fn titles_in(shards: [Shard]) -> Set<(Text, Text)> {
  Set.of(shards.flat_map(shard => shard.tries.map(each => title_of(each))))
}

test "Node entries are one test exactly when their classes and names are the same" (
  shards: List<Shard>,
  last_good: List<Shard>,
  is_merged: Bool,
) {
  var baseline = last_good.map(shard => xml_of(shard))
  if is_merged { baseline = [merged.xml(run_of(baseline))] }

  run = run_of(shards.map(shard => xml_of(shard)), Rules {}, baseline)
  expect run.tests.keys().map(id => (id.class_name, id.name)).sorted()
    == titles_in(shards + last_good).keys().sorted()

  ran = titles_in(shards)
  for id, attempts in run.tests {
    expect attempts.is_empty() == not ran.has((id.class_name, id.name))
  }
}

// A to-do test hasn't failed.
fn is_failure(result: Result) -> Bool { result is :failure | :skip_and_failure }

// Each list has one report's results for the test.
fn modeled_status(by_report: [List<Result>]) -> Status {
  has_failed = by_report.any(results => results.any(is_failure))
  has_passed = by_report.any(results => results.has(:pass) and not results.any(is_failure))
  if has_failed {
    return if has_passed { :flaky } else { :failed }
  }

  if has_passed { :passed } else { :skipped }
}

test "a Node test has passed only if some report has its pass and no failure" (
  shards: List<Shard>,
) {
  run = run_of(shards.map(shard => xml_of(shard)))
  var modeled = List<Status>()
  for test in run.sorted_tests() {
    title = (test.id.class_name, test.id.name)
    status = modeled_status(
      shards.map(
        shard => shard.tries.filter(each => title_of(each) == title).map(each => each.result)
      )
    )
    expect test.status == status
    modeled.push(status)
  }

  has_pass = modeled.has(:passed) or modeled.has(:flaky)
  expect (run.verdict == :failed) == modeled.has(:failed)
  expect (run.verdict == :passed) == (has_pass and not modeled.has(:failed))
}

table Ending       | xml: Str                                   | says_failed: Bool {
  fail_one         | "<!-- fail 1 -->"                          | true
  fail_ten         | "<!--fail 10-->"                           | true
  fail_past_int    | "<!-- fail 99999999999999999999 -->"       | true
  cancelled        | "<!--\n\tcancelled 2\n-->"                 | true
  fail_zero        | "<!-- fail 0 -->"                          | false
  cancelled_zeros  | "<!-- cancelled 00 -->"                    | false
  negative         | "<!-- fail -1 -->"                         | false
  no_count         | "<!-- fail -->"                            | false
  other_count      | "<!-- skipped 1 -->"                       | false
  words_before     | "<!-- may fail 2 -->"                      | false
  words_after      | "<!-- fail 2 times -->"                    | false
  in_suite         | "<testsuite><!-- fail 1 --></testsuite>"   | false
  in_other_element | "<properties><!-- fail 1 --></properties>" | false
}

test "a report is damaged exactly when it closes with a failure that it doesn't list" (
  shard: Shard,
  endings: List<Ending>,
) {
  run = run_of([xml_of(shard, endings.map(ending => ending.xml).join(""))])
  says_failed = not shard.tries.is_empty() and endings.any(ending => ending.says_failed)
  is_damaged = says_failed and not shard.tries.any(each => is_failure(each.result))
  expect run.damage.map(each => each.reason)
    == if is_damaged { ["it declares failures, but lists none"] } else { [] }
  expect run.tests == run_of([xml_of(shard)]).tests

  // The harm, whatever is listed: a run doesn't pass if its runner said that it failed.
  expect not (says_failed and run.verdict == :passed)
}

test "two hosts or two <testsuites> in one report are two Node tests" {
  wrapper = each("testsuite hostname", "testsuites name")
  (tag, _) = wrapper.cut(' ')
  first = "<{wrapper}='a'>{suite("Cart", node_case("works", node_failure))}</{tag}>"
  second = "<{wrapper}='b'>{suite("Cart", node_case("works"))}</{tag}>"
  expect statuses(run_of(["<testsuites>{first}{second}</testsuites>"]))
    == ["a > Cart > works: failed", "b > Cart > works: passed"]
}

test "a dot in a Node test's class doesn't make a package of what's before it" {
  short = "<testsuites name='shop'>{suite("Cart", node_case("works", node_failure))}</testsuites>"
  dotted = suite("shop.Cart", node_case("works"))
  expect statuses(run_of([short, dotted])) == ["Cart > works: failed", "shop.Cart > works: passed"]
  expect statuses(run_of([dotted], baseline: [each("{short}", merged.xml(run_of([short])))]))
    == ["Cart > works: never_ran", "shop.Cart > works: passed"]
}

test "a Node entry's failure discounts only the passes of other Node entries" {
  failure = node_case("works", node_failure)
  expect statuses(run_of([suite("Cart", failure + passing("works"))])) == ["Cart > works: flaky"]
  expect statuses(run_of([suite("Cart", failing("works") + node_case("works"))]))
    == ["Cart > works: flaky"]
  expect statuses(run_of([suite("Cart", node_case("works", "<flakyFailure/>"))]))
    == ["Cart > works: flaky"]
}

test "a namesake's time still counts" {
  namesake = "<testcase name='works' classname='test' time='2'/>"
  expect merged.xml(run_of([suite("Cart", node_case("works", node_failure) + namesake)]))
    .contains(`failures="1" errors="0" skipped="0" flakes="0" time="2.000"`)
}

test "Node tests stay apart when they're merged in stages" {
  short = "<testsuites name='shop'>{suite("Cart", node_case("works", node_failure))}</testsuites>"
  first = merged.xml(run_of([short], separate: ["shop"]))
  second = merged.xml(run_of([suite("shop.Cart", node_case("works"))]))
  expect statuses(run_of([first, second])) == ["Cart > works: failed", "shop.Cart > works: passed"]
  expect statuses(run_of([second], baseline: [first]))
    == ["Cart > works: never_ran", "shop.Cart > works: passed"]
}
