import ./attempts { status_of }

pub fn read(xml: Str) -> Report { Report.read("a.xml", xml) }

pub fn todo_case(class_name: Str, children: Str) -> Text {
  "<testcase classname='{class_name}' time='2'>{children}<skipped type='todo'>soon</skipped></testcase>"
}

// Each entry as its suites, class and name.
pub fn listings(xml: Str) -> List<Text> {
  read(xml).entries
    .map(entry => "{entry.place.suites.join("/")}|{entry.place.class_name}|{entry.name}")
}

test "a suite's own error is a failed test" {
  xml = `<testsuite name="Db"><error message="no database"/></testsuite>`
  expect listings(xml) == ["|Db|(the suite itself)"]
  expect status_of(read(xml).entries[0].attempts) == :failed
}

test "a pass with no name is no test, but counts toward the total, and damages its report" {
  nameless = each(
    "<testcase/>",
    "<testcase classname='test' status='run' result='completed'><system-out/></testcase>",
    "<testcase><flakyFailure/></testcase>",
  )

  report =
    read("<testsuite tests='3'><testcase name='a'/>{nameless}<testcase name='b'/></testsuite>")
  expect report.damage == "it lists a test with no name"
  expect report.entries.map(entry => entry.name) == ["a", "b"]
}

test "an empty name is a name, and a failure or a skip needs none" {
  case = each(
    "<testcase name=''/>",
    "<testcase><failure/></testcase>",
    "<testcase result='failed'/>",
    "<testcase><skipped/></testcase>",
    "<testcase status='notrun'/>",
  )

  report = read("<testsuite>{case}</testsuite>")
  expect report.damage is none and report.entries.map(entry => entry.name) == [""]
}
