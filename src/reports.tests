import ./attempts { status_of }
import ./marks { never_ran_kind }

pub fn read(xml: Str) -> Report { Report.read("a.xml", xml) }

pub fn todo_case(class_name: Str, children: Str) -> Text {
  "<testcase classname='{class_name}' time='2'>{children}<skipped type='todo'>soon</skipped></testcase>"
}

// Each entry as its suites, class and name.
fn places(xml: Str) -> List<Text> {
  read(xml).entries.map(entry => "{entry.suites.join("/")}|{entry.class_name}|{entry.name}")
}

test "a test's class is its classname, or else its innermost named suite" {
  expect places("""
    <testsuites><testsuite name="shard"><testsuite name="Cart"><testsuite>
      <testcase classname="Other" name="a"/>
      <testcase classname="Cart" name="b"/>
      <testcase name="c"/>
      <testcase classname="test" name="d"/>
    </testsuite></testsuite></testsuite><testcase name="e"/></testsuites>
    """)
    == ["shard/Cart|Other|a", "shard|Cart|b", "shard|Cart|c", "|shard > Cart|d", "||e"]
}

test "a hostname or a <testsuites> is around a Node test's class, and no part of it" {
  expect places("""
    <testsuites name="all"><testcase classname="test" name="a"/>
      <testsuite name="Cart" hostname="w1"><testsuites name="inner"><testsuite name="test">
        <testcase classname="test" name="b"/>
      </testsuite></testsuites></testsuite>
    </testsuites>
    """)
    == ["all||a", "w1/all/inner|Cart > test|b"]
}

test "a suite's own error is a failed test" {
  xml = `<testsuite name="Db"><error message="no database"/></testsuite>`
  expect places(xml) == ["|Db|(the suite itself)"]
  expect status_of(read(xml).entries[0].attempts) == :failed
}

test "a truncated report is damaged, and keeps the tests before the cut" {
  report = read(`<testsuite><testcase name="a"/><testca`)
  expect report.damage is not none and report.entries.size == 1
}

test "a well-formed report that lists less than it declares is damaged" {
  expect read(`<testsuite name="Cart" tests="2"><testcase/></testsuite>`).damage
    == "the suite Cart declares 2 tests, but lists 1"
  expect read(
    `<testsuites tests="2"><testsuite tests="1"><testcase/></testsuite></testsuites>`
  ).damage == "a suite declares 2 tests, but lists 1"
  expect read("<testsuite {each("errors", "failures")}='1'><testcase/></testsuite>").damage
    == "a suite declares failures, but lists none"
  expect read("<testsuite tests='{each("-1", "many", "99999999999999999999")}'/>").damage
    == "a suite has a total that isn't a count"
}

test "totals count the tests in inner suites, and may be too low" {
  expect read("""
    <testsuites tests="2" failures="1" errors="1">
      <testsuite tests="1"><testsuite><testcase><error/></testcase></testsuite></testsuite>
      <testsuite tests="0"><testcase name="t"/></testsuite>
    </testsuites>
    """).damage
    is none
}

fn damage_with(totals: Str, cases: Str) -> Text? {
  read("<testsuites {totals}><testsuite>{cases}</testsuite></testsuites>").damage
}

test "a to-do test explains one declared failure, and no more" {
  failing = todo_case("test", "<failure/>")
  expect damage_with("failures='2'", failing + todo_case("test", "")) is none
  expect damage_with("errors='1'", todo_case("test", "<error/>")) is none
  expect damage_with(each("failures='2'", "errors='1'"), failing)
    == "a suite declares failures, but lists none"
}

fn damage_if_closed_failed(body: Str) -> Text? {
  read("<testsuites>{body}<!-- fail 1 --></testsuites>").damage
}

test "a closing comment only counts beside a Node entry, and any failed attempt explains it" {
  node = "<testcase classname='test' name='t'/>"
  failure =
    each("<testcase name='t'><flakyError/></testcase>", "<testcase status='hung'/>", "<error/>")
  expect damage_if_closed_failed(node + failure) is none
  expect damage_if_closed_failed("<testcase classname='Cart' name='t'/>") is none
  expect damage_if_closed_failed("{node}<testcase><error type='{never_ran_kind}'/></testcase>")
    == "it declares failures, but lists none"
}

test "any other damage gives the reason" {
  node = "<testcase classname='test'/>"
  expect damage_if_closed_failed("<testsuite tests='2'>{node}</testsuite>")
    == "a suite declares 2 tests, but lists 1"
  expect read("<testsuites>{node}<!-- fail 1 -->").damage
    == "XML syntax error on line 1: unexpected EOF"
}

test "a pass with no name is no test, but counts toward the total, and damages its report" {
  nameless = each(
    "<testcase/>",
    "<testcase classname='test' status='run' result='completed'><system-out/></testcase>",
    "<testcase><flakyFailure/></testcase>",
  )

  report =
    read("<testsuite tests='3'><testcase name='a'/>{nameless}<testcase name='b'/></testsuite>")
  expect report.damage == "it lists a test with no name"
  expect report.entries.map(entry => entry.name) == ["a", "b"]
}

test "an empty name is a name, and a failure or a skip needs none" {
  case = each(
    "<testcase name=''/>",
    "<testcase><failure/></testcase>",
    "<testcase result='failed'/>",
    "<testcase><skipped/></testcase>",
    "<testcase status='notrun'/>",
  )

  report = read("<testsuite>{case}</testsuite>")
  expect report.damage is none and report.entries.map(entry => entry.name) == [""]
}

test "a pass with no name gives the reason only if nothing else does" {
  expect damage_with("failures='1'", "<testcase/>") == "a suite declares failures, but lists none"
  expect damage_if_closed_failed("<testcase classname='test'/>")
    == "it declares failures, but lists none"
  expect read("<testsuite><testcase/>").damage == "XML syntax error on line 1: unexpected EOF"
}
