// Merges reports into one run, and gives the verdict on it.
part runs_terms

import json { Json }
import ./attempts { Attempt, Status, ever_failed, ever_passed, status_of }
import ./identity { Naming, TestId }
import ./meaning { is_whole }
import ./origins { Origins }
import ./reports { Damage, Entry, Report }
import ./results {
  attempts_at, entries_in, fails_setup, has_failure, has_pass, is_expected, lists, share_class,
}
import ./setups { is_setup_failure }
import ./spelling { full_class, may_stand_for, outer_suites }

pub table Verdict | exit_code: u8 {
  passed          | 0
  failed          | 1
  incomplete      | 3
}

pub Verdict is Json

pub type Tests = Map<TestId, List<Attempt>>

// A test that never ran has no attempts. `last_good` is empty if there's no baseline.
pub data Run {
  tests: Tests,
  last_good: Tests,
  exact: Set<TestId>,      // The classes of these tests must never be spelled another way.
  clearable: Set<TestId>,  // These are setup failures that a run of their whole class can clear.
  origins: Origins,
  damage: List<Damage>,
  verdict: Verdict,
}

pub data Test {
  id: TestId,
  status: Status,
  attempts: List<Attempt>,
  is_class_exact: Bool = false,
  origin: List<Text> = [],
}

pub fn Run.sorted_tests(self) -> List<Test> {
  claim result.size == @tests.size
  claim every id, attempts in @tests {
    any test in result { test.id == id and test.attempts == attempts }
  }

  claim every test in result { test.status == status_of(test.attempts) }
  claim every test in result {
    @tests.get(test.id) is some(attempts) and attempts == test.attempts
  }

  var tests = @tests.map((id, attempts) => Test {
    id,
    status: status_of(attempts),
    attempts,
    is_class_exact: @exact.has(id),
    origin: @origins[id],
  })

  tests.sort_with((a, b) => a.id < b.id)
  tests
}

// `removed` has the classes and labels of tests that were deleted on purpose.
pub data Rules { fails_on_flaky: Bool = false, removed: Set<Text> = Set() }

fn Rules.excuses(self, id: TestId) -> Bool {
  claim result == results.is_removed(id, self)

  @removed.has(id.class_name) or @removed.has(id.label())
}

pub fn Rules.expects(self, id: TestId, last_good: Tests) -> Bool {
  claim result == @is_expecting(id, last_good)

  attempts = last_good.get(id) else return false
  not is_setup_failure(id, attempts, last_good) and not @excuses(id)
}

// `baseline` is the last good run. It says which tests to expect, and its results count for
// nothing.
pub fn merge(reports: [Report], baseline: [Report], naming: Naming, rules: Rules) -> Run {
  // What identity.stet proves of `identify` only holds for the reports that it has learned from.
  proved require naming.is_learned_from(reports, baseline)

  // **A truncated report never passes,** and nor does a merged report that lists one.
  claim if result.verdict == :passed {
    every report in reports + baseline { is_whole(report) }
  }

  // **Each test appears once,** with all of its attempts. Only a clearable setup failure has
  // others.
  claim every id: TestId {
    result.tests.has(id)
      == (lists(entries_in(reports), id, naming)
        or is_expected(id, entries_in(baseline), naming, rules))
  }

  claim every id, attempts in result.tests {
    attempts
      == if result.clearable.has(id) {
        results.attempts_with_gains(id, reports, result.tests.keys(), result.clearable, naming)
      } else {
        attempts_at(id, entries_in(reports), naming)
      }
  }

  claim every id: TestId {
    result.clearable.has(id)
      == results.is_clearable(id, entries_in(reports), entries_in(baseline), naming, rules)
  }

  // The plan goes by these.
  claim is_gathered(result.last_good, entries_in(baseline), naming)

  // **No failure is overlooked.** A run only passes if whatever failed in it also passed, or is a
  // setup failure in whose class some test passed.
  claim if result.verdict == :passed {
    every entry in entries_in(reports) {
      if ever_failed(entry.attempts) {
        is_canceled(naming.identify(entry), entries_in(reports), result.clearable, naming)
      }
    }
  }

  // **No test goes missing.** A run only passes if it has a result for all that the baseline
  // expects.
  claim if result.verdict == :passed {
    every expected in entries_in(baseline) {
      if is_expected(naming.identify(expected), entries_in(baseline), naming, rules) {
        has_result(naming.identify(expected), entries_in(reports), naming)
      }
    }
  }

  // **Nothing else stops a pass.** `verdict_on` says exactly when each verdict is given.
  claim result.verdict == verdict_on(result.tests, result.damage, rules)
  claim result.damage.is_empty() == every report in reports + baseline { is_whole(report) }

  // **No damaged report is given twice.**
  claim every each in result.damage {
    result.damage.count(other => other.report == each.report) == 1
  }

  // The lemmas below can only speak of calls that return.
  claim every entry in entries_in(reports) { naming.identify(entry) returns _ }
  claim every entry in entries_in(baseline) { naming.identify(entry) returns _ }

  var tests = gather(reports.flat_map(report => report.entries), naming)
  last_good = gather(baseline.flat_map(report => report.entries), naming)
  prove every id: TestId {
    rules.is_expecting(id, last_good) == is_expected(id, entries_in(baseline), naming, rules)
  } by {
    reads_baseline(id, last_good, entries_in(baseline), naming, rules)
  }

  add_missing(edit tests, last_good, rules)
  prove every id, attempts in tests { attempts == attempts_at(id, entries_in(reports), naming) }

  clearable = setups.clearable(tests, last_good, rules)
  prove every id: TestId {
    clearable.has(id)
      == results.is_clearable(id, entries_in(reports), entries_in(baseline), naming, rules)
  } by {
    reads_clearable(id, tests, last_good, entries_in(reports), entries_in(baseline), naming, rules)
  }

  setups.clear(edit tests, clearable, reports, naming)

  exact = Set.of(tests.keys().filter(id => naming.is_class_exact(id)))
  damage = damage_of(reports, baseline)
  verdict = verdict_on(tests, damage, rules)

  // These steps keep the proof short, so that a small edit doesn't lose it.
  prove every id: TestId {
    if verdict == :passed and tests.has(id) {
      is_answered(id, entries_in(reports), clearable, naming)
    }
  } by {
    if clearable.has(id) {
      setup_answers(tests[id], id, reports, tests.keys(), clearable, naming)
    } else {
      answers(tests[id], id, entries_in(reports), clearable, naming)
    }
  }

  prove every entry in entries_in(reports) { tests.has(naming.identify(entry)) }

  Run {
    tests,
    last_good,
    exact,
    clearable,
    origins: origins.gather(tests, reports, baseline, naming),
    damage,
    verdict,
  }
}

pub fn gather(entries: [Entry], naming: Naming) -> Tests {
  claim every id: TestId { result.has(id) == lists(entries, id, naming) }
  claim every id, attempts in result { attempts == attempts_at(id, entries, naming) }
  claim every entry in entries { naming.identify(entry) returns _ }

  var tests: Tests = Map()
  for at, entry in entries {
    invariant every id: TestId { tests.has(id) == lists(entries[..at], id, naming) }
    invariant every id, attempts in tests { attempts == attempts_at(id, entries[..at], naming) }
    invariant every done in entries[..at] { naming.identify(done) returns _ }

    tests.get_or_insert(naming.identify(entry), []).extend(entry.attempts)
  }

  tests
}

fn add_missing(edit tests: Tests, last_good: Tests, rules: Rules) {
  claim every id: TestId {
    tests.has(id) == ((old tests).has(id) or rules.is_expecting(id, last_good))
  }

  claim every id, attempts in tests { attempts == ((old tests).get(id) else []) }

  for id, _ in last_good {
    if not tests.has(id) and rules.expects(id, last_good) { tests[id] = [] }
  }
}

pub fn damage_of(reports: [Report], baseline: [Report]) -> List<Damage> {
  claim result.is_empty() == every report in reports + baseline { is_whole(report) }
  claim every each in result { result.count(other => other.report == each.report) == 1 }

  first_of_each(damage_in(reports) + damage_in(baseline))
}

// Keeps each damaged report once, with its first reason.
fn first_of_each(damage: [Damage]) -> List<Damage> {
  claim every each in damage { result.count(kept => kept.report == each.report) == 1 }
  claim every kept in result {
    damage.first_where(each => each.report == kept.report) == kept
  }

  var firsts = List<Damage>(), names = Set<Text>()
  for at, each in damage {
    invariant every name: Text {
      names.has(name) == damage[..at].any(done => done.report == name)
        and firsts.count(kept => kept.report == name) == if names.has(name) { 1 } else { 0 }
    }

    if names.has(each.report) { continue }
    names.add(each.report)
    firsts.push(each)
  }

  firsts
}

fn damage_in(reports: [Report]) -> List<Damage> {
  claim result.is_empty() == every report in reports { is_whole(report) }

  reports.flat_map(report => report.all_damage())
}

// A known failure outranks missing results, since it's the first thing to mend.
fn verdict_on(tests: Tests, damage: [Damage], rules: Rules) -> Verdict {
  claim (result == :failed) == any _, attempts in tests {
    ever_failed(attempts) and (rules.fails_on_flaky or not ever_passed(attempts))
  }

  claim (result == :passed)
    == (result != :failed
      and damage.is_empty()
      and (any _, attempts in tests { ever_passed(attempts) })
      and (every _, attempts in tests { not attempts.is_empty() }))

  var has_pass_so_far = false, is_complete = damage.is_empty()
  for _, attempts in tests {
    match status_of(attempts) {
      :failed => return :failed
      :flaky if rules.fails_on_flaky => return :failed
      :passed | :flaky => has_pass_so_far = true
      :never_ran => is_complete = false
      :skipped => {}
    }
  }

  if is_complete and has_pass_so_far { :passed } else { :incomplete }
}

// The rest are about harm. Their claims don't call `identify`, so a slip there can't change them.

// **Only a test's own pass cancels its failure.** A pass in the same report has to be in the same
// place too. For what's named like a setup failure, another pass in its class may do, but never
// without a baseline.
pub proof fn failures_stand(
  reports: [Report],
  baseline: [Report],
  naming: Naming,
  rules: Rules,
  report: Report,
  failed: Entry,
) {
  require naming.is_learned_from(reports, baseline)
  require reports.has(report), report.entries.has(failed), ever_failed(failed.attempts)

  spec both = reports + baseline
  spec may_be_setup = results.is_setup_name(failed.name)
    and not full_class(failed.place, both).is_empty()
    and not baseline.is_empty()
  claim if merge(reports, baseline, naming, rules) returns run and run.verdict == :passed {
    any other in reports {
      any retry in other.entries {
        ever_passed(retry.attempts)
          and full_class(retry.place, both) == full_class(failed.place, both)
          and (may_be_setup
            or (retry.name == failed.name
              and (other != report
                or outer_suites(retry.place, both) == outer_suites(failed.place, both))))
      }
    }
  }

  prove entries_in(reports).has(failed)
  if merge(reports, baseline, naming, rules) returns run and run.verdict == :passed {
    id = naming.identify(failed)
    prove is_canceled(id, entries_in(reports), run.clearable, naming)
    retry = entries_in(reports).first_where(entry => {
      ever_passed(entry.attempts)
        and share_class(naming.identify(entry), id)
        and (naming.identify(entry) == id or run.clearable.has(id))
    }) else return

    prove entries_in(reports).has(retry)
    is_from_a_report(retry, reports)
    other = reports.first_where(each => each.entries.has(retry)) else return
    identity.keeps_its_title(naming, reports, baseline, report, failed)
    identity.keeps_its_title(naming, reports, baseline, other, retry)
    if other == report {
      identity.keeps_places_apart(naming, reports, baseline, report, failed, retry)
    }
  }
}

// **Only a test's own result shows that it ran,** or that of a new test which adds a package to it.
pub proof fn losses_show(
  reports: [Report],
  baseline: [Report],
  naming: Naming,
  rules: Rules,
  report: Report,
  expected: Entry,
) {
  require naming.is_learned_from(reports, baseline)
  require baseline.has(report), report.entries.has(expected), rules.removed.is_empty()

  // It isn't a setup failure in the baseline.
  require not results.is_setup_name(expected.name) or every entry in entries_in(baseline) {
    entry.name != expected.name or not ever_failed(entry.attempts)
  }

  spec both = reports + baseline
  spec class_name = full_class(expected.place, both)
  claim if merge(reports, baseline, naming, rules) returns run and run.verdict == :passed {
    any entry in entries_in(reports) {
      not entry.attempts.is_empty()
        and entry.name == expected.name
        and (full_class(entry.place, both) == class_name
          or may_stand_for(
            full_class(entry.place, both),
            class_name,
            entry.name,
            reports,
            baseline,
          ))
    }
  }

  prove entries_in(baseline).has(expected)
  if merge(reports, baseline, naming, rules) returns run and run.verdict == :passed {
    prove is_expected(naming.identify(expected), entries_in(baseline), naming, rules)
    prove has_result(naming.identify(expected), entries_in(reports), naming)
    entry = entries_in(reports).first_where(
      each => naming.identify(each) == naming.identify(expected) and not each.attempts.is_empty()
    ) else return
    prove any each in reports { each.entries.has(entry) }
    other = reports.first_where(each => each.entries.has(entry)) else return

    // The two entries are one test, and each keeps its own name and class.
    identity.keeps_its_title(naming, reports, baseline, report, expected)
    identity.keeps_its_title(naming, reports, baseline, other, entry)
  }
}

// **A Node test is always listed under its own class and name,** so no two that differ are one.
pub proof fn exact_tests_stay(
  reports: [Report],
  baseline: [Report],
  naming: Naming,
  rules: Rules,
  report: Report,
  entry: Entry,
) {
  require naming.is_learned_from(reports, baseline)
  require reports.has(report), report.entries.has(entry), entry.place.is_class_exact

  claim if merge(reports, baseline, naming, rules) returns run {
    any id, _ in run.tests {
      id.class_name == entry.place.class_name and id.name == entry.name
    }
  }

  prove entries_in(reports).has(entry)
  prove if merge(reports, baseline, naming, rules) returns run {
    run.tests.has(naming.identify(entry))
  }

  identity.keeps_its_title(naming, reports, baseline, report, entry)
}
