import ./marks { never_ran_kind }
import ./reports { read, todo_case }

test "a truncated report is damaged, and keeps the tests before the cut" {
  report = read(`<testsuite><testcase name="a"/><testca`)
  expect report.damage is not none and report.entries.size == 1
}

test "a well-formed report that lists less than it declares is damaged" {
  expect read(`<testsuite name="Cart" tests="2"><testcase/></testsuite>`).damage
    == "the suite Cart declares 2 tests, but lists 1"
  expect read(
    `<testsuites tests="2"><testsuite tests="1"><testcase/></testsuite></testsuites>`
  ).damage == "a suite declares 2 tests, but lists 1"
  expect read("<testsuite {each("errors", "failures")}='1'><testcase/></testsuite>").damage
    == "a suite declares failures, but lists none"
  expect read("<testsuite tests='{each("-1", "many", "99999999999999999999")}'/>").damage
    == "a suite has a total that isn't a count"
}

test "totals count the tests in inner suites, and may be too low" {
  expect read("""
    <testsuites tests="2" failures="1" errors="1">
      <testsuite tests="1"><testsuite><testcase><error/></testcase></testsuite></testsuite>
      <testsuite tests="0"><testcase name="t"/></testsuite>
    </testsuites>
    """).damage
    is none
}

fn damage_with(totals: Str, cases: Str) -> Text? {
  read("<testsuites {totals}><testsuite>{cases}</testsuite></testsuites>").damage
}

test "a to-do test explains one declared failure, and no more" {
  failing = todo_case("test", "<failure/>")
  expect damage_with("failures='2'", failing + todo_case("test", "")) is none
  expect damage_with("errors='1'", todo_case("test", "<error/>")) is none
  expect damage_with(each("failures='2'", "errors='1'"), failing)
    == "a suite declares failures, but lists none"
}

fn damage_if_closed_failed(body: Str) -> Text? {
  read("<testsuites>{body}<!-- fail 1 --></testsuites>").damage
}

test "a closing comment only counts beside a Node entry, and any failed attempt explains it" {
  of_node = "<testcase classname='test' name='t'/>"
  failure =
    each("<testcase name='t'><flakyError/></testcase>", "<testcase status='hung'/>", "<error/>")
  expect damage_if_closed_failed(of_node + failure) is none
  expect damage_if_closed_failed("<testcase classname='Cart' name='t'/>") is none
  expect damage_if_closed_failed("{of_node}<testcase><error type='{never_ran_kind}'/></testcase>")
    == "it declares failures, but lists none"
}

test "a failure in a case that's no test doesn't explain a closing comment" {
  no_test = each(
    "<testcase><flakyFailure/></testcase>",
    "<testcase classname='(damaged reports)'><error type='DamagedReport'/></testcase>",
  )

  expect damage_if_closed_failed("<testcase classname='test' name='t'/>{no_test}")
    == "it declares failures, but lists none"
}

test "any other damage gives the reason" {
  of_node = "<testcase classname='test'/>"
  expect damage_if_closed_failed("<testsuite tests='2'>{of_node}</testsuite>")
    == "a suite declares 2 tests, but lists 1"
  expect read("<testsuites>{of_node}<!-- fail 1 -->").damage
    == "XML syntax error on line 1: unexpected EOF"
}

test "a pass with no name gives the reason only if nothing else does" {
  expect damage_with("failures='1'", "<testcase/>") == "a suite declares failures, but lists none"
  expect damage_if_closed_failed("<testcase classname='test'/>")
    == "it declares failures, but lists none"
  expect read("<testsuite><testcase/>").damage == "XML syntax error on line 1: unexpected EOF"
}
