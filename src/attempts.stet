// One try at a test, and what all of a test's tries add up to.

// JUnit calls a failed assertion a failure, and any other exception an error.
pub data Failure {
  is_error: Bool = false,
  kind: Text = "",
  message: Text = "",
  details: Text = "",
  stdout: Text = "",
  stderr: Text = "",
}

pub type Outcome = passed | failed(Failure) | skipped(reason: Text)

// `report` is the name of the file that recorded it.
pub data Attempt { outcome: Outcome, report: Text = "", time: Duration = 0s }

pub type Status = passed | flaky | failed | skipped | never_ran

pub spec fn ever_passed(attempts: [Attempt]) -> Bool {
  any attempt in attempts { attempt.outcome is :passed }
}

pub spec fn ever_failed(attempts: [Attempt]) -> Bool {
  any attempt in attempts { attempt.outcome is :failed(_) }
}

pub fn has_passed(attempts: [Attempt]) -> Bool {
  attempts.any(attempt => attempt.outcome is :passed)
}

pub fn has_failed(attempts: [Attempt]) -> Bool {
  attempts.any(attempt => attempt.outcome is :failed(_))
}

// The order of the attempts doesn't matter, since workers' reports arrive in any order.
pub fn status_of(attempts: [Attempt]) -> Status {
  claim (result == :flaky) == (ever_failed(attempts) and ever_passed(attempts))
  claim (result == :failed) == (ever_failed(attempts) and not ever_passed(attempts))
  claim (result == :passed) == (ever_passed(attempts) and not ever_failed(attempts))
  claim (result == :never_ran) == attempts.is_empty()

  if attempts.is_empty() { return :never_ran }
  match (has_passed(attempts), has_failed(attempts)) {
    (true, true) => :flaky
    (true, false) => :passed
    (false, true) => :failed
    (false, false) => :skipped
  }
}

pub fn failures_in(attempts: [Attempt]) -> List<Failure> {
  attempts.filter_map(attempt => if attempt.outcome is :failed(failure) { failure } else { none })
}

// A test's time. It's rounded before it's added to a total, so that the times in a merged report
// add up as they're written.
pub fn ms_of(attempts: [Attempt]) -> Int {
  var total = 0s
  for attempt in attempts { total += attempt.time }
  (total + 500us).round_down(1ms).ms()
}
