// The terms and lemmas that the proofs in runs.stet use.
part of runs

pub spec fn Rules.is_expecting(self, id: TestId, last_good: Tests) -> Bool {
  last_good.get(id) is some(attempts)
    and not is_setup_failure(id, attempts, last_good)
    and not results.is_removed(id, self)
}

spec fn has_result(id: TestId, entries: [Entry], naming: Naming) -> Bool {
  any entry in entries {
    naming.identify(entry) == id and not entry.attempts.is_empty()
  }
}

// Whether there's a pass that could cancel a test's failure.
spec fn is_canceled(id: TestId, entries: [Entry], clearable: Set<TestId>, naming: Naming) -> Bool {
  has_pass(id, entries, naming)
    or (clearable.has(id) and any entry in entries {
      share_class(naming.identify(entry), id) and ever_passed(entry.attempts)
    })
}

// Whether a test has a result, and a pass if it has a failure.
spec fn is_answered(id: TestId, entries: [Entry], clearable: Set<TestId>, naming: Naming) -> Bool {
  has_result(id, entries, naming)
    and (not has_failure(id, entries, naming) or is_canceled(id, entries, clearable, naming))
}

proof fn answers(
  attempts: [Attempt],
  id: TestId,
  entries: [Entry],
  clearable: Set<TestId>,
  naming: Naming,
) {
  require attempts == attempts_at(id, entries, naming), not attempts.is_empty()
  require ever_passed(attempts) or not ever_failed(attempts)
  claim is_answered(id, entries, clearable, naming)
}

proof fn setup_answers(
  attempts: [Attempt],
  id: TestId,
  reports: [Report],
  ids: [TestId],
  clearable: Set<TestId>,
  naming: Naming,
) {
  require attempts == results.attempts_with_gains(id, reports, ids, clearable, naming)
  require clearable.has(id), has_failure(id, entries_in(reports), naming)
  require ever_passed(attempts) or not ever_failed(attempts)
  claim is_answered(id, entries_in(reports), clearable, naming)
}

spec fn is_gathered(tests: Tests, entries: [Entry], naming: Naming) -> Bool {
  (every id: TestId { tests.has(id) == lists(entries, id, naming) })
    and every id, attempts in tests { attempts == attempts_at(id, entries, naming) }
}

proof fn reads_baseline(id: TestId, last_good: Tests, good: [Entry], naming: Naming, rules: Rules) {
  require is_gathered(last_good, good, naming)
  claim rules.is_expecting(id, last_good) == is_expected(id, good, naming, rules)
}

proof fn reads_clearable(
  id: TestId,
  tests: Tests,
  last_good: Tests,
  entries: [Entry],
  good: [Entry],
  naming: Naming,
  rules: Rules,
) {
  require is_gathered(last_good, good, naming)
  require every each: TestId {
    rules.is_expecting(each, last_good) == is_expected(each, good, naming, rules)
  }

  require tests.has(id) or not lists(entries, id, naming)
  require if tests.get(id) is some(attempts) { attempts == attempts_at(id, entries, naming) }
  claim setups.is_clearable(id, tests, last_good, rules)
    == results.is_clearable(id, entries, good, naming, rules)

  prove (tests.get(id) is some(attempts) and is_setup_failure(id, attempts, last_good))
    == fails_setup(id, entries, good, naming)
  prove every entry in good { last_good.has(naming.identify(entry)) }
}

proof fn is_from_a_report(entry: Entry, reports: [Report]) {
  require entries_in(reports).has(entry)
  claim any report in reports { report.entries.has(entry) }
}
