// Tells the failure of a class's setup from that of a test. Runners list the first as a test of its
// own, and only when it fails, so no retry ever lists it as passing. It's cleared instead by a
// report in which its whole class ran.
import ./attempts { Attempt, has_failed, has_passed }
import ./identity { Class, Naming, TestId }
import ./reports { Report }
import ./runs { Rules, Tests, gather }

// A real test may have one of these names, and the baseline shows it by listing it with no failure.
pub fn is_setup_failure(id: TestId, attempts: [Attempt], last_good: Tests) -> Bool {
  id.name is "" | "(the suite itself)" | "initializationError" | "executionError" | "classMethod"
    and not id.class_name.is_empty()
    and has_failed(attempts)
    and (if last_good.get(id) is some(earlier) { has_failed(earlier) } else { true })
}

// Only the baseline can say what a whole class is, since a failed setup hides its tests.
pub fn clearable(tests: Tests, last_good: Tests, rules: Rules) -> Set<TestId> {
  failures = tests.filter((id, attempts) => is_setup_failure(id, attempts, last_good)).keys()
  if failures.is_empty() { return Set() }

  expected = last_good.keys().filter(id => rules.expects(id, last_good))
  classes = Set.of(expected.map(id => id.class()))
  Set.of(failures.filter(id => classes.has(id.class())))
}

// Gives each of the clearable `failures` a pass from every report that clears it. Their attempts
// are gathered again, to keep them in the order of the reports.
pub fn clear(edit tests: Tests, failures: Set<TestId>, reports: [Report], naming: Naming) {
  if failures.is_empty() { return }

  by_class = tests.keys().group_by(id => id.class())
  for id in failures { tests[id] = [] }
  for report in reports {
    listed = gather(report.entries, naming)
    for id, attempts in listed {
      if failures.has(id) { tests[id].extend(attempts) }
    }

    if not report.is_whole() { continue }
    for id in cleared_by(listed, by_class, failures) {
      tests[id].push(Attempt { outcome: :passed, report: report.name })
    }
  }
}

// Returns the failures that are cleared by a whole report, which has the `listed` tests. It starts
// from those, since a run may have thousands of reports and of failed classes.
fn cleared_by(
  listed: Tests,
  by_class: Map<Class, List<TestId>>,
  failures: Set<TestId>,
) -> Set<TestId> {
  var cleared = Set<TestId>()
  for class in Set.of(listed.keys().map(id => id.class())) {
    members = by_class[class]
    if ran_whole(members, listed, failures) {
      cleared.extend(members.filter(id => failures.has(id)))
    }
  }

  cleared
}

// A runner may skip every test of a class whose setup didn't run, so one of them has to pass.
fn ran_whole(members: [TestId], listed: Tests, failures: Set<TestId>) -> Bool {
  members.all(id => {
    attempts = listed.get(id) else []
    if failures.has(id) { not has_failed(attempts) } else { not attempts.is_empty() }
  }) and members.any(id => not failures.has(id) and has_passed(listed.get(id) else []))
}
