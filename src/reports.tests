import ./attempts { status_of }

pub fn read(xml: Str) -> Report { Report.read("a.xml", xml) }

pub fn todo_case(class_name: Str, children: Str) -> Text {
  "<testcase classname='{class_name}' time='2'>{children}<skipped type='todo'>soon</skipped></testcase>"
}

// Each entry as its suites, class and name.
fn places(xml: Str) -> List<Text> {
  read(xml).entries.map(entry => "{entry.suites.join("/")}|{entry.class_name}|{entry.name}")
}

test "a test's class is its classname, or else its innermost named suite" {
  expect places("""
    <testsuites><testsuite name="shard"><testsuite name="Cart"><testsuite>
      <testcase classname="Other" name="a"/>
      <testcase classname="Cart" name="b"/>
      <testcase name="c"/>
      <testcase classname="test" name="d"/>
    </testsuite></testsuite></testsuite><testcase name="e"/></testsuites>
    """)
    == ["shard/Cart|Other|a", "shard|Cart|b", "shard|Cart|c", "|shard > Cart|d", "||e"]
}

test "a hostname or a <testsuites> is around a Node test's class, and no part of it" {
  expect places("""
    <testsuites name="all"><testcase classname="test" name="a"/>
      <testsuite name="Cart" hostname="w1"><testsuites name="inner"><testsuite name="test">
        <testcase classname="test" name="b"/>
      </testsuite></testsuites></testsuite>
    </testsuites>
    """)
    == ["all||a", "w1/all/inner|Cart > test|b"]
}

test "a suite's own error is a failed test" {
  xml = `<testsuite name="Db"><error message="no database"/></testsuite>`
  expect places(xml) == ["|Db|(the suite itself)"]
  expect status_of(read(xml).entries[0].attempts) == :failed
}

test "a pass with no name is no test, but counts toward the total, and damages its report" {
  nameless = each(
    "<testcase/>",
    "<testcase classname='test' status='run' result='completed'><system-out/></testcase>",
    "<testcase><flakyFailure/></testcase>",
  )

  report =
    read("<testsuite tests='3'><testcase name='a'/>{nameless}<testcase name='b'/></testsuite>")
  expect report.damage == "it lists a test with no name"
  expect report.entries.map(entry => entry.name) == ["a", "b"]
}

test "an empty name is a name, and a failure or a skip needs none" {
  case = each(
    "<testcase name=''/>",
    "<testcase><failure/></testcase>",
    "<testcase result='failed'/>",
    "<testcase><skipped/></testcase>",
    "<testcase status='notrun'/>",
  )

  report = read("<testsuite>{case}</testsuite>")
  expect report.damage is none and report.entries.map(entry => entry.name) == [""]
}
