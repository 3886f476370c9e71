// Which tests a run has, with which attempts, and which are due, in the words of README.md. Only
// claims use this. It shares nothing with setups.stet or plans.stet, so that one slip can't change
// both.
import ./attempts { Attempt, ever_failed, ever_passed }
import ./identity { Naming, TestId }
import ./meaning { is_whole }
import ./reports { Entry, Report }
import ./runs { Rules }

pub spec fn lists(entries: [Entry], id: TestId, naming: Naming) -> Bool {
  any entry in entries { naming.identify(entry) == id }
}

pub spec fn entries_in(reports: [Report]) -> [Entry] { reports.flat_map(report => report.entries) }

pub spec fn attempts_at(id: TestId, entries: [Entry], naming: Naming) -> [Attempt] {
  claim ever_passed(result) == has_pass(id, entries, naming)
  claim ever_failed(result) == has_failure(id, entries, naming)
  claim result.is_empty()
    == every entry in entries { naming.identify(entry) != id or entry.attempts.is_empty() }

  last = entries.last() else return []
  earlier = attempts_at(id, entries[..entries.size - 1], naming)
  if naming.identify(last) == id { earlier + last.attempts } else { earlier }
}

pub spec fn has_pass(id: TestId, entries: [Entry], naming: Naming) -> Bool {
  any entry in entries { naming.identify(entry) == id and ever_passed(entry.attempts) }
}

pub spec fn has_failure(id: TestId, entries: [Entry], naming: Naming) -> Bool {
  any entry in entries { naming.identify(entry) == id and ever_failed(entry.attempts) }
}

pub spec fn is_setup_name(name: Text) -> Bool {
  ["", "(the suite itself)", "initializationError", "executionError", "classMethod"].has(name)
}

// Whether `entries` list a setup failure. `good` are those of the baseline.
pub spec fn fails_setup(id: TestId, entries: [Entry], good: [Entry], naming: Naming) -> Bool {
  id.class_name != ""
    and is_setup_name(id.name)
    and has_failure(id, entries, naming)
    and not (lists(good, id, naming) and not has_failure(id, good, naming))
}

pub spec fn label_of(id: TestId) -> [u8] {
  (id.suites + [id.class_name, id.name]).filter(part => not part.is_empty()).join(" > ")
}

pub spec fn is_removed(id: TestId, rules: Rules) -> Bool {
  any name in rules.removed { name == id.class_name or name == label_of(id) }
}

pub spec fn is_expected(id: TestId, good: [Entry], naming: Naming, rules: Rules) -> Bool {
  lists(good, id, naming) and not fails_setup(id, good, good, naming) and not is_removed(id, rules)
}

pub spec fn share_class(a: TestId, b: TestId) -> Bool {
  a.suites == b.suites and a.class_name == b.class_name
}

pub spec fn is_clearable(
  id: TestId,
  entries: [Entry],
  good: [Entry],
  naming: Naming,
  rules: Rules,
) -> Bool {
  fails_setup(id, entries, good, naming) and any entry in good {
    share_class(naming.identify(entry), id)
      and is_expected(naming.identify(entry), good, naming, rules)
  }
}

// Whether a report gives a pass to the setup failure `id`. `ids` are all of the run's tests, and
// `setups` has those that are setup failures of that class.
pub spec fn clears(
  report: Report,
  id: TestId,
  ids: [TestId],
  setups: Set<TestId>,
  naming: Naming,
) -> Bool {
  is_whole(report)
    and (every other in ids {
      if share_class(other, id) {
        if setups.has(other) {
          not has_failure(other, report.entries, naming)
        } else {
          not attempts_at(other, report.entries, naming).is_empty()
        }
      }
    })
    and any other in ids {
      share_class(other, id) and not setups.has(other) and has_pass(other, report.entries, naming)
    }
}

// A clearable setup failure's attempts: from each report its own, and then any pass that it gains.
pub spec fn attempts_with_gains(
  id: TestId,
  reports: [Report],
  ids: [TestId],
  setups: Set<TestId>,
  naming: Naming,
) -> [Attempt] {
  claim ever_failed(result) == any report in reports { has_failure(id, report.entries, naming) }
  claim ever_passed(result) == any report in reports {
    has_pass(id, report.entries, naming) or clears(report, id, ids, setups, naming)
  }

  last = reports.last() else return []
  attempts_with_gains(id, reports[..reports.size - 1], ids, setups, naming)
    + attempts_at(id, last.entries, naming)
    + gain(last, id, ids, setups, naming)
}

pub spec fn gain(
  report: Report,
  id: TestId,
  ids: [TestId],
  setups: Set<TestId>,
  naming: Naming,
) -> [Attempt] {
  if not clears(report, id, ids, setups, naming) { return [] }
  [Attempt { outcome: :passed, report: report.name }]
}

spec fn is_unsettled(attempts: [Attempt]) -> Bool {
  attempts.is_empty() or (ever_failed(attempts) and not ever_passed(attempts))
}

pub spec fn is_due(attempts: [Attempt], discardable: Set<Text>) -> Bool {
  is_unsettled(attempts) or is_unsettled(attempts.filter(each => not discardable.has(each.report)))
}

// Whether a test keeps the report `name`: it's due, and failed there and in no whole report.
pub spec fn keeps(attempts: [Attempt], name: Text, discardable: Set<Text>) -> Bool {
  is_due(attempts, discardable)
    and (any each in attempts { each.outcome is :failed(_) and each.report == name })
    and not any each in attempts {
      each.outcome is :failed(_) and not discardable.has(each.report)
    }
}
