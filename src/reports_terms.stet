// The terms and lemmas that the proofs in reports.stet use.
part of reports

// Whether a count gets from the suite `inner` to `outer`, once the suites from `first` on have each
// added theirs to their parent's.
spec fn is_carried(document: Document, inner: Size, outer: Size, first: Int) -> Bool {
  decreases inner
  claim if result { outer <= inner }
  claim if first == 0 { result == meaning.is_within(document, inner, outer) }

  if inner == outer { return true }
  suite = document.suites.get(inner) else return false
  inner >= first and suite.parent is some(parent) and is_carried(document, parent, outer, first)
}

spec fn carried_count(document: Document, cases: [Case], outer: Size, first: Int) -> Int {
  cases.count(case => is_carried(document, case.suite, outer, first))
}

proof fn carrying_adds(document: Document, cases: [Case], outer: Size, index: Size) {
  require index < document.suites.size

  spec added = if document.suites[index].parent == outer {
    carried_count(document, cases, index, index + 1)
  } else {
    0
  }

  claim carried_count(document, cases, outer, index)
    == carried_count(document, cases, outer, index + 1) + added

  if cases.last() is some(last) {
    carrying_adds(document, cases[..cases.size - 1], outer, index)
    carries_once(document, last.suite, outer, index)
  }
}

proof fn carries_once(document: Document, inner: Size, outer: Size, index: Size) {
  require index < document.suites.size
  decreases inner

  spec was_there = is_carried(document, inner, outer, index + 1)
  spec arrives =
    document.suites[index].parent == outer and is_carried(document, inner, index, index + 1)
  claim is_carried(document, inner, outer, index) == (was_there or arrives)
  claim not (was_there and arrives)

  if document.suites.get(inner) is some(suite) and suite.parent is some(parent) {
    carries_once(document, parent, outer, index)
  }
}

spec fn is_node_failure(entry: Entry, case: Case) -> Bool {
  is_node_entry(case) and ever_failed(entry.attempts) and not ever_passed(entry.attempts)
}

spec fn is_namesake(a: Entry, b: Entry) -> Bool {
  a.suites == b.suites and a.class_name == b.class_name and a.name == b.name
}

spec fn is_beside_failure(entry: Entry, entries: [Entry], cases: [Case]) -> Bool {
  any at in 0..min(entries.size, cases.size) {
    is_node_failure(entries[at], cases[at]) and is_namesake(entry, entries[at])
  }
}

// Whether `entry` is `given`, but for any passes that it loses.
spec fn is_discounted(entry: Entry, given: Entry, loses_passes: Bool) -> Bool {
  is_namesake(entry, given)
    and entry.is_class_exact == given.is_class_exact
    and entry.attempts.size == given.attempts.size
    and ever_failed(entry.attempts) == ever_failed(given.attempts)
    and ever_passed(entry.attempts) == (ever_passed(given.attempts) and not loses_passes)
}
