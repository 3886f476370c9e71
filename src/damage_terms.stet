// The terms and lemmas that the proofs in damage.stet use.
part of damage

// Whether a count gets from the suite `inner` to `outer`, once the suites from `first` on have each
// added theirs to their parent's.
spec fn is_carried(document: Document, inner: Size, outer: Size, first: Int) -> Bool {
  decreases inner
  claim if result { outer <= inner }
  claim if first == 0 { result == meaning.is_within(document, inner, outer) }

  if inner == outer { return true }
  suite = document.suites.get(inner) else return false
  inner >= first and suite.parent is some(parent) and is_carried(document, parent, outer, first)
}

spec fn carried_count(document: Document, cases: [Case], outer: Size, first: Int) -> Int {
  cases.count(case => is_carried(document, case.suite, outer, first))
}

proof fn carrying_adds(document: Document, cases: [Case], outer: Size, index: Size) {
  require index < document.suites.size

  spec added = if document.suites[index].parent == outer {
    carried_count(document, cases, index, index + 1)
  } else {
    0
  }

  claim carried_count(document, cases, outer, index)
    == carried_count(document, cases, outer, index + 1) + added

  if cases.last() is some(last) {
    carrying_adds(document, cases[..cases.size - 1], outer, index)
    carries_once(document, last.suite, outer, index)
  }
}

proof fn carries_once(document: Document, inner: Size, outer: Size, index: Size) {
  require index < document.suites.size
  decreases inner

  spec was_there = is_carried(document, inner, outer, index + 1)
  spec arrives =
    document.suites[index].parent == outer and is_carried(document, inner, index, index + 1)
  claim is_carried(document, inner, outer, index) == (was_there or arrives)
  claim not (was_there and arrives)

  if document.suites.get(inner) is some(suite) and suite.parent is some(parent) {
    carries_once(document, parent, outer, index)
  }
}
