// Tells the failure of a class's setup from that of a test. Runners list the first as a test of its
// own, and only when it fails, so no retry ever lists it as passing.
import ./attempts { Attempt, has_failed }
import ./identity { TestId }
import ./runs { Tests }

// A real test may have one of these names, and the baseline shows it by listing it with no failure.
pub fn is_setup_failure(id: TestId, attempts: [Attempt], last_good: Tests) -> Bool {
  id.name is "" | "(the suite itself)" | "initializationError" | "executionError" | "classMethod"
    and not id.class_name.is_empty()
    and has_failed(attempts)
    and (if last_good.get(id) is some(earlier) { has_failed(earlier) } else { true })
}
