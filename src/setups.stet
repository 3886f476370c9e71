// Tells the failure of a class's setup from that of a test. Runners list the first as a test of its
// own, and only when it fails, so no retry ever lists it as passing. It's cleared instead by a
// report in which its whole class ran.
part setups_terms

import ./attempts { Attempt, ever_failed, has_failed, has_passed }
import ./identity { Class, Naming, TestId }
import ./reports { Report, suite_failure_name }
import ./results { attempts_at, attempts_with_gains, clears, gain, share_class }
import ./runs { Rules, Tests, gather }

// A real test may have one of these names, and the baseline shows it by listing it with no failure.
pub fn is_setup_failure(id: TestId, attempts: [Attempt], last_good: Tests) -> Bool {
  claim result
    == (results.is_setup_name(id.name)
      and id.class_name != ""
      and ever_failed(attempts)
      and not (last_good.get(id) is some(earlier) and not ever_failed(earlier)))

  is_named_for_setup(id.name)
    and not id.class_name.is_empty()
    and has_failed(attempts)
    and (if last_good.get(id) is some(earlier) { has_failed(earlier) } else { true })
}

fn is_named_for_setup(name: Str) -> Bool {
  name == suite_failure_name
    or name is "" | "initializationError" | "executionError" | "classMethod"
}

// Only the baseline can say what a whole class is, since a failed setup hides its tests.
pub fn clearable(tests: Tests, last_good: Tests, rules: Rules) -> Set<TestId> {
  claim every id: TestId { result.has(id) == is_clearable(id, tests, last_good, rules) }

  failures = tests.keys().filter(id => is_setup_failure(id, tests[id], last_good))
  if failures.is_empty() { return Set() }

  classes = expected_classes(last_good, rules)
  Set.of(failures.filter(id => classes.has(id.class())))
}

fn expected_classes(last_good: Tests, rules: Rules) -> Set<Class> {
  claim every class: Class { result.has(class) == expects_class(class, last_good, rules) }

  var classes = Set<Class>()
  for id, _ in last_good {
    if rules.expects(id, last_good) { classes.add(id.class()) }
  }

  classes
}

// Gives each of the clearable `failures` a pass from every report that clears it. Their attempts
// are gathered again, to keep them in the order of the reports.
pub fn clear(edit tests: Tests, failures: Set<TestId>, reports: [Report], naming: Naming) {
  proved require every id in failures { tests.has(id) }
  spec ids = (old tests).keys()
  claim tests.keys() == ids
  claim every id: TestId { tests.has(id) == (old tests).has(id) }
  claim every id, attempts in tests {
    attempts
      == if failures.has(id) {
        attempts_with_gains(id, reports, ids, failures, naming)
      } else {
        (old tests)[id]
      }
  }

  if failures.is_empty() { return }

  by_class = tests.keys().group_by(id => id.class())
  for id in failures { tests[id] = [] }
  for at, report in reports {
    invariant tests.keys() == ids
    invariant every id, attempts in tests {
      attempts
        == if failures.has(id) {
          attempts_with_gains(id, reports[..at], ids, failures, naming)
        } else {
          (old tests)[id]
        }
    }

    add_report(edit tests, report, by_class, failures, naming)
  }
}

type ByClass = Map<Class, List<TestId>>

// Adds a report's attempts at the `failures`, and then a pass for each that it clears.
fn add_report(
  edit tests: Tests,
  report: Report,
  by_class: ByClass,
  failures: Set<TestId>,
  naming: Naming,
) {
  proved require are_grouped(by_class, tests.keys())
  spec ids = (old tests).keys()
  claim tests.keys() == ids
  claim every id, attempts in tests {
    attempts
      == if failures.has(id) {
        (old tests)[id]
          + attempts_at(id, report.entries, naming)
          + gain(report, id, ids, failures, naming)
      } else {
        (old tests)[id]
      }
  }

  listed = gather(report.entries, naming)
  prove every id: TestId {
    (listed.get(id) else []) == attempts_at(id, report.entries, naming)
  }

  for id, attempts in listed {
    invariant tests.keys() == ids
    invariant every each, so_far in tests {
      so_far
        == if failures.has(each) and not _rest.has(each) {
          (old tests)[each] + (listed.get(each) else [])
        } else {
          (old tests)[each]
        }
    }

    if failures.has(id) { tests[id].extend(attempts) }
  }

  if not report.is_whole() { return }

  cleared = cleared_by(listed, by_class, failures)
  prove every id in ids {
    cleared.has(id) == (failures.has(id) and clears(report, id, ids, failures, naming))
  } by {
    ran_whole_is_clearing(report, id, ids, by_class[id.class()], listed, failures, naming)
  }

  // These two steps keep the proof short, so that a small edit doesn't lose it.
  prove every id in ids {
    if failures.has(id) {
      gain(report, id, ids, failures, naming)
        == if cleared.has(id) { [Attempt { outcome: :passed, report: report.name }] } else { [] }
    }
  }

  spec own = tests
  prove every id, attempts in own {
    attempts
      == if failures.has(id) {
        (old tests)[id] + attempts_at(id, report.entries, naming)
      } else {
        (old tests)[id]
      }
  }

  for id in cleared {
    invariant tests.keys() == ids
    invariant every each, so_far in tests {
      so_far
        == if cleared.has(each) and not _rest.has(each) {
          own[each] + [Attempt { outcome: :passed, report: report.name }]
        } else {
          own[each]
        }
    }

    tests[id].push(Attempt { outcome: :passed, report: report.name })
  }
}

// Returns the failures that are cleared by a whole report, which has the `listed` tests. It starts
// from those, since a run may have thousands of reports and of failed classes.
fn cleared_by(listed: Tests, by_class: ByClass, failures: Set<TestId>) -> Set<TestId> {
  proved require every class, members in by_class {
    every id in members { id.class() == class }
  }

  claim every id: TestId {
    result.has(id)
      == (failures.has(id)
        and (any each, _ in listed { each.class() == id.class() })
        and by_class.get(id.class()) is some(members)
        and members.has(id)
        and ran_whole(members, listed, failures))
  }

  var cleared = Set<TestId>()
  classes = Set.of(listed.keys().map(id => id.class()))
  for class in classes {
    invariant every id: TestId {
      cleared.has(id)
        == (failures.has(id)
          and classes.has(id.class())
          and not _rest.has(id.class())
          and by_class.get(id.class()) is some(members)
          and members.has(id)
          and ran_whole(members, listed, failures))
    }

    members = by_class[class]
    if ran_whole(members, listed, failures) {
      cleared.extend(members.filter(id => failures.has(id)))
    }
  }

  cleared
}

// A runner may skip every test of a class whose setup didn't run, so one of them has to pass.
fn ran_whole(members: [TestId], listed: Tests, failures: Set<TestId>) -> Bool {
  is_complete = members.all(id => {
    attempts = listed.get(id) else []
    if failures.has(id) { not has_failed(attempts) } else { not attempts.is_empty() }
  })

  is_complete and members.any(id => not failures.has(id) and has_passed(listed.get(id) else []))
}
