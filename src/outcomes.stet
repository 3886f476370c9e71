// Reads the tries that a <testcase> records, and how each of them ended.
import ./attempts { Attempt, Failure, Outcome, ever_failed, ever_passed }
import ./junit { Case, Child }
import ./marks
import ./meaning { records_failure, records_pass }
import ./node

// A case gives one time for all of its tries, so that goes with the first.
pub fn attempts_of(case: Case, report: Str) -> List<Attempt> {
  claim ever_failed(result) == records_failure(case)
  claim ever_passed(result) == records_pass(case)
  claim result.is_empty() == meaning.is_placeholder(case)

  // Whatever those rules say, a <failure> is never a pass, and only a to-do can cancel it.
  claim if case.children.any(child => child.tag == "failure") {
    not ever_passed(result)
      and (ever_failed(result) or case.children.any(child => child.kind == "todo"))
  }

  // **Nor is a status or a result that isn't known to mean a pass,** whatever elements are beside
  // it.
  claim if ever_passed(result) {
    meaning.means_pass(case.status) and meaning.means_pass(case.result)
  }

  var attempts = List<Attempt>()
  for outcome in take outcomes_of(case) { attempts.push(Attempt { outcome, report }) }
  if not attempts.is_empty() { attempts[0].time = parse_time(case.time) else 0s }
  attempts
}

pub fn has_failure(case: Case) -> Bool { outcomes_of(case).any(outcome => outcome is :failed(_)) }

// A case that's no test gets no entry.
pub fn is_test(case: Case) -> Bool { not marks.says_damaged(case) and not is_nameless_pass(case) }

// CPython's runner lists a test whose subtest failed as a bare <testcase />.
pub fn is_nameless_pass(case: Case) -> Bool {
  claim result == meaning.is_nameless_pass(case)

  not case.has_name and outcomes_of(case).any(outcome => outcome is :passed)
}

// Maven Surefire records all of a test's tries in one <testcase>. A <flakyFailure> is a try before
// the one that passed, and a <rerunFailure> is a further try at a test that never passed.
fn outcomes_of(case: Case) -> List<Outcome> {
  claim result.any(outcome => outcome is :failed(_)) == records_failure(case)
  claim result.any(outcome => outcome is :passed) == records_pass(case)
  claim result.is_empty() == meaning.is_placeholder(case)

  if marks.says_never_ran(case) { return [] }
  if node.todo_of(case) is some(skip) { return [skip_of(skip)] }

  // The case's output is kept just once, since a runner may write a <failure> for every check.
  var outcomes = List<Outcome>(), is_settled = false, is_output_kept = false
  for at, child in case.children {
    invariant outcomes.any(each => each is :failed(_)) == meaning.has_failure(case.children[..at])
    invariant is_settled == meaning.has_ending(case.children[..at])
    invariant not outcomes.any(each => each is :passed)

    outcome: Outcome = match child.tag {
      "failure" | "error" | "rerunFailure" | "rerunError" => {
        failure = if is_output_kept {
          failure_of(child)
        } else {
          with_output(failure_of(child), case)
        }

        is_output_kept = true
        :failed(failure)
      }
      "flakyFailure" | "flakyError" => :failed(failure_of(child))
      "skipped" => skip_of(child)
      else => continue
    }

    outcomes.push(outcome)
    if not child.tag.starts_with("flaky") { is_settled = true }
  }

  if not is_settled { outcomes.push(outcome_of_attributes(case)) }
  outcomes
}

// Some runners, such as GoogleTest, give an outcome only in the `status` and `result` attributes.
fn outcome_of_attributes(case: Case) -> Outcome {
  outcome = outcome_of_word("status", case.status, case)
  if outcome is :passed { outcome_of_word("result", case.result, case) } else { outcome }
}

// Runners have many words for going wrong, so only a word that's listed here is a pass.
fn outcome_of_word(attribute: Str, word: Str, case: Case) -> Outcome {
  match word.lower_ascii() {
    "" | "run" | "pass" | "passed" | "ok" | "success" | "completed" => :passed
    "notrun" | "disabled" | "ignored" | "skip" | "skipped" => :skipped("")
    "fail" | "failed" | "failure" => :failed(with_output(Failure {}, case))
    "error" => :failed(with_output(Failure { is_error: true }, case))
    else => :failed(with_output(Failure { is_error: true, message: "{attribute}: {word}" }, case))
  }
}

fn skip_of(child: Child) -> Outcome {
  :skipped(if child.message.is_empty() { child.text } else { child.message })
}

pub fn failure_of(child: Child) -> Failure {
  Failure {
    is_error: child.tag is "error" | "rerunError" | "flakyError",
    kind: child.kind,
    message: child.message,
    details: child.text,
    stdout: child.stdout,
    stderr: child.stderr,
  }
}

// Adds a case's output to any that its failure already has.
fn with_output(failure: Failure, case: Case) -> Failure {
  Failure {
    ..failure,
    stdout: joined_output(failure.stdout, case, "system-out"),
    stderr: joined_output(failure.stderr, case, "system-err"),
  }
}

fn joined_output(own: Text, case: Case, tag: Str) -> Text {
  texts = [own] + case.children.filter(child => child.tag == tag).map(child => child.text)
  texts.filter(text => not text.is_empty()).join("\n")
}

// Surefire groups thousands, as in 1,234.5. With no point, a comma could mean either thing.
fn parse_time(text: Str) -> Duration? {
  digits: Text = if text.has('.') { text.replace(",", "") } else { text }
  time = try Duration.from_float_seconds(try digits.to_float())
  if time < 0s { none } else { time }
}
