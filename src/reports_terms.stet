// The terms that the proofs in reports.stet use.
part of reports

spec fn is_node_failure(entry: Entry, case: Case) -> Bool {
  is_node_entry(case) and ever_failed(entry.attempts) and not ever_passed(entry.attempts)
}

spec fn is_namesake(a: Entry, b: Entry) -> Bool { a.place == b.place and a.name == b.name }

spec fn is_beside_failure(entry: Entry, entries: [Entry], cases: [Case]) -> Bool {
  any at in 0..min(entries.size, cases.size) {
    is_node_failure(entries[at], cases[at]) and is_namesake(entry, entries[at])
  }
}

// Whether `entry` is `given`, but for any passes that it loses.
spec fn is_discounted(entry: Entry, given: Entry, loses_passes: Bool) -> Bool {
  is_namesake(entry, given)
    and entry.attempts.size == given.attempts.size
    and ever_failed(entry.attempts) == ever_failed(given.attempts)
    and ever_passed(entry.attempts) == (ever_passed(given.attempts) and not loses_passes)
}
