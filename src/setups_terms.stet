// The terms and lemmas that the proofs in setups.stet use.
part of setups

pub spec fn is_clearable(id: TestId, tests: Tests, last_good: Tests, rules: Rules) -> Bool {
  tests.get(id) is some(attempts)
    and is_setup_failure(id, attempts, last_good)
    and expects_class(id.class(), last_good, rules)
}

spec fn expects_class(class: Class, last_good: Tests, rules: Rules) -> Bool {
  any id, _ in last_good { id.class() == class and rules.is_expecting(id, last_good) }
}

spec fn are_grouped(by_class: ByClass, ids: [TestId]) -> Bool {
  (every id in ids {
    by_class.get(id.class()) is some(members) and members.has(id)
  })
    and every class, members in by_class {
      every id in members { ids.has(id) and id.class() == class }
    }
}

proof fn ran_whole_is_clearing(
  report: Report,
  id: TestId,
  ids: [TestId],
  members: List<TestId>,
  listed: Tests,
  failures: Set<TestId>,
  naming: Naming,
) {
  require report.is_whole()
  require every each: TestId {
    members.has(each) == (ids.has(each) and share_class(each, id))
  }

  require every each: TestId {
    (listed.get(each) else []) == attempts_at(each, report.entries, naming)
  }

  claim ran_whole(members, listed, failures) == clears(report, id, ids, failures, naming)
  claim if clears(report, id, ids, failures, naming) {
    any each, _ in listed { share_class(each, id) }
  }
}
