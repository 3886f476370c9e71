import ./attempts { Status, status_of }
import ./marks { never_ran_kind }
import ./reports { read, todo_case }

fn attempts_in(case: Str) -> List<Attempt> {
  read("<testsuite>{case}</testsuite>").entries[0].attempts
}

fn status_with(children: Str) -> Status {
  status_of(attempts_in("<testcase name='t'>{children}</testcase>"))
}

test "a case's children give its outcome" {
  expect status_with("<system-out>hello</system-out>") == :passed
  expect status_with("<failure/>") == :failed
  expect status_with("<error/>") == :failed
  expect status_with("<skipped/>") == :skipped
  expect status_with("<skipped/><error/>") == :failed
}

test "only an <error> can mark a test that never ran" {
  expect status_with("<error type='{never_ran_kind}'/>") == :never_ran
  expect status_with("<{each("failure", "rerunError")} type='{never_ran_kind}'/>") == :failed
}

test "Surefire's reruns are attempts" {
  expect status_with("<flakyFailure/><flakyError/>") == :flaky
  expect status_with("<failure/><rerunFailure/>") == :failed
  expect status_with("<rerunError/>") == :failed
  expect status_with("<flakyFailure/><skipped/>") == :failed
  expect attempts_in("<testcase name='t'><flakyFailure/><flakyError/></testcase>").size == 3
}

test "a status attribute counts if no child gives the outcome" {
  expect status_of(attempts_in(`<testcase name="t" status="run"/>`)) == :passed
  expect status_of(attempts_in(`<testcase status="notrun"/>`)) == :skipped
  expect status_of(attempts_in(`<testcase status="FAILED"/>`)) == :failed
  expect status_of(attempts_in(`<testcase status="error"/>`)) == :failed
  expect status_of(attempts_in(`<testcase status="passed"><failure/></testcase>`)) == :failed
}

test "a result of skipped turns only a pass into a skip" {
  expect status_of(attempts_in(`<testcase result="SKIPPED"/>`)) == :skipped
  expect status_of(attempts_in("<testcase status='{each("failed", "hung")}' result='skipped'/>"))
    == :failed
}

test "a result is read as a status is, if the status means a pass and no child gives the outcome" {
  word = each("", "OK", "completed", "Ignored", "notrun", "FAILED", "failure", "error")
  children = each("", "<flakyFailure/>", "<skipped/>", "<failure/>")
  expect attempts_in("<testcase name='t' status='run' result='{word}'>{children}</testcase>")
    == attempts_in("<testcase name='t' status='{word}'>{children}</testcase>")
}

test "a result that isn't known is an error that gives the word" {
  expect attempts_in("<testcase result='Timeout'/>").map(attempt => attempt.outcome)
    == [:failed(Failure { is_error: true, message: "result: Timeout" })]
}

test "each failure keeps its own details and output" {
  outcomes = attempts_in("""
    <testcase>
      <error type="Boom" message="first">at 1</error>
      <rerunFailure message="second"><stackTrace>at 2</stackTrace><system-err>two</system-err></rerunFailure>
      <system-out>one</system-out>
    </testcase>
    """)
    .map(attempt => attempt.outcome)

  first = Failure { is_error: true, kind: "Boom", message: "first", details: "at 1", stdout: "one" }
  second = Failure { message: "second", details: "at 2", stderr: "two" }
  expect outcomes == [:failed(first), :failed(second)]
}

test "only a Node entry's to-do cancels a failure" {
  expect attempts_in(todo_case("test", "<failure/>"))
    == [Attempt { outcome: :skipped("soon"), report: "a.xml", time: 2s }]
  expect status_of(attempts_in(todo_case(each("", "Cart"), "<failure/>"))) == :failed
}

test "times" {
  expect parse_time("0.25") == 250ms and parse_time("1,234.5") == 1234.5s
  expect parse_time(each("", "0,5", "-1", "NaN", "1e300", "soon")) is none
}
