// Describes a run for a person: what went wrong, and then the verdict.
import printf
import ./attempts { Failure, Outcome, Status, failures_in, status_of }
import ./counts { counted }
import ./masking
import ./plans { Plan }
import ./runs { Run, Test }
import ./setups { is_setup_failure }

pub fn text(run: Run, plan: Plan? = none, ignored: [Text] = []) -> Text {
  tests = run.sorted_tests()
  var out = ""
  add_section(edit out, "Damaged reports", run.damage.map(each => "{each.report}: {each.reason}"))
  add_section(edit out, "Ignored files", Set.of(ignored).keys())
  add_grouped(edit out, "Failed", having(tests, :failed))
  add_grouped(edit out, "Flaky", having(tests, :flaky))
  add_section(edit out, "Never ran", having(tests, :never_ran).map(test => test.id.label()))
  if plan is some(planned) { add_plan(edit out, planned) }
  add_changes(edit out, run, tests)
  out.add("{run.verdict.name.upper_ascii()}: {tally(run, tests)}\n")
  out
}

fn add_plan(edit out: Text, plan: Plan) {
  add_section(edit out, "To retry", plan.retry.map(each => "worker {each.worker}: {each.label()}"))
  add_section(edit out, "Stuck", plan.stuck.map(id => id.label()))
  add_section(edit out, "To discard", plan.discard)
}

// These differences from the last good run don't affect the verdict.
fn add_changes(edit out: Text, run: Run, tests: [Test]) {
  if run.last_good.is_empty() { return }

  newly_skipped = having(tests, :skipped).filter(
    test => run.last_good.get(test.id) is some(attempts) and status_of(attempts) is :passed | :flaky
  )
  add_section(edit out, "Newly skipped", newly_skipped.map(test => test.id.label()))

  removed = run.last_good.keys().filter(
    id => not run.tests.has(id) and not is_setup_failure(id, run.last_good[id], run.last_good)
  )
  add_section(edit out, "Removed", removed.sorted().map(id => id.label()))

  added = tests.count(test => {
    not run.last_good.has(test.id) and not is_setup_failure(test.id, test.attempts, run.last_good)
  })

  out.add("Since the last good run: {counted(added, "new test")}\n")
}

fn having(tests: [Test], status: Status) -> List<Test> {
  tests.filter(test => test.status == status)
}

fn tally(run: Run, tests: [Test]) -> Text {
  var parts: List<Text> = [counted(tests.size, "test")]
  for status in Status.all {
    count = tests.count(test => test.status == status)
    if count > 0 { parts.push("{count} {status.name.replace("_", " ")}") }
  }

  if not run.damage.is_empty() { parts.push(counted(run.damage.size, "damaged report")) }

  parts.join(", ")
}

fn add_section(edit out: Text, title: Str, lines: [Text]) {
  if lines.is_empty() { return }
  out.add("{title} ({lines.size}):\n")
  for line in lines { add_line(edit out, "  {line}") }
  out.add("\n")
}

// A test is listed once, under its first failure. The largest group comes first.
fn add_grouped(edit out: Text, title: Str, tests: [Test]) {
  if tests.is_empty() { return }
  by_message = tests.group_by(test => masking.mask(message_of(failures_in(test.attempts)[0])))
  out.add("{title} ({tests.size}):\n")
  for group in by_message.entry_list().sorted_by(group => -group.value.size) {
    add_line(edit out, "  {shortened(group.key)} ({group.value.size})")
    for test in group.value {
      add_line(edit out, "    {test.id.label()} ({history(test)})")
    }
  }

  out.add("\n")
}

// Go's reports give every failure the message "Failed", and put the real one in the details, among
// lines such as "=== RUN" and "--- FAIL".
fn message_of(failure: Failure) -> Text {
  if not failure.message.is_blank() and failure.message != "Failed" { return failure.message }
  for line in failure.details.lines().map(line => line.trim()) {
    if not (line.is_empty() or line.starts_with("=== ") or line.starts_with("--- ")) { return line }
  }

  if failure.kind.is_blank() { "(no message)" } else { failure.kind }
}

// A message can be a whole diff. The merged report has all of it.
const shown_message_bytes = 200

fn shortened(message: Str) -> Text {
  if message.size <= shown_message_bytes { return message }
  "{message.first_bytes(shown_message_bytes)}..."
}

fn history(test: Test) -> Text {
  failed_in = "failed in {reports_where(test, outcome => outcome is :failed(_))}"
  if test.status != :flaky { return failed_in }
  "{failed_in}; passed in {reports_where(test, outcome => outcome is :passed)}"
}

fn reports_where(test: Test, is_wanted: fn(Outcome) -> Bool) -> Text {
  var names = test.attempts.filter(each => is_wanted(each.outcome)).map(each => each.report)
  names.dedup()
  names.join(", ")
}

// Names and messages come from the reports, and mustn't be able to forge a line of the summary.
fn add_line(edit out: Text, line: Str) { out.add("{printf.replace_control_chars(line)}\n") }
