// The marks by which a merged report says what JUnit has no words for. merged.stet writes them, and
// these functions read them back.
import ./junit { Case, Document }
import ./meaning
import ./reports { Damage }

// Whether its classname is its whole class, whatever suites are around it.
pub fn says_exact(case: Case) -> Bool { case.exact == "true" }

// The type of the <error> that marks a test that never ran, in a merged report. It's read back as a
// test with no attempts, so that a late report's pass doesn't make it look flaky.
pub const never_ran_kind = "merge-reports.NeverRan"

pub fn says_never_ran(case: Case) -> Bool {
  case.children is [only] and only.tag == "error" and only.kind == never_ran_kind
}

// A merged report lists each damaged report as a <testcase> of this class, with an <error> of this
// type. A real test of this class is marked as exact.
pub const damage_class = "(damaged reports)"
pub const damage_kind = "DamagedReport"

// Earlier versions took such a case for a test, and so may have written it again with reruns, or as
// one that never ran.
pub fn says_damaged(case: Case) -> Bool {
  if case.class_name != damage_class or says_exact(case) { return false }
  says_never_ran(case)
    or (not case.children.is_empty()
      and case.children.all(
        child => child.tag is "error" | "rerunError" and child.kind == damage_kind
      ))
}

pub fn listed_damage(document: Document) -> List<Damage> {
  claim result.size == document.cases.count(case => meaning.is_damage_mark(case))

  document.cases.filter(says_damaged).map(damage_of)
}

fn damage_of(case: Case) -> Damage {
  if says_never_ran(case) {
    return Damage { report: case.name, reason: "it was damaged in an earlier run" }
  }

  // The text is the percent-encoded name, if the attribute couldn't hold it.
  error = case.children[0]
  report = if not error.text.is_empty() and error.text.percent_decode() is some(name) {
    name
  } else {
    case.name
  }

  Damage { report, reason: error.message }
}

// The attribute `listed-in` has a test's origin as a path, such as ci-1/chromium.
pub fn origin_path(origin: [Text]) -> Text { origin.map(suite => suite.percent_encode()).join("/") }

// Returns no origin unless it has the `suites` that are around the test. Someone may have put more
// around it since, and those may be all that tells it apart.
pub fn parse_origin(path: Str, suites: [Text]) -> List<Text> {
  if path.is_empty() { return [] }
  origin = path.split('/').filter_map(part => part.percent_decode())
  nesting = Set.of(suites)
  if origin.filter(suite => nesting.has(suite)) == suites { origin } else { [] }
}
