// A merged report nests a test in only the suites that told it apart then. Others may do so in a
// later run, so it also gives the test's *origin*: the host and all the suites around its class,
// where it was first listed. renesting.stet uses it when that report is a baseline.
import ./identity { Naming, TestId }
import ./reports { Entry, Report }
import ./runs { Tests }

pub type Origins = Map<TestId, List<Text>>

// Returns each test's origin, from the first of the reports' entries for it, or else the
// baseline's.
pub fn gather(tests: Tests, reports: [Report], baseline: [Report], naming: Naming) -> Origins {
  var origins: Origins = Map()
  for listing in [reports, baseline] {
    for report in listing {
      for entry in report.entries {
        if origins.size == tests.size { return origins }
        id = naming.identify(entry)
        if tests.has(id) and not origins.has(id) { origins[id] = origin_of(entry, id, naming) }
      }
    }
  }

  origins
}

// An origin is handed on from one merge to the next, unless it would now be another test's.
fn origin_of(entry: Entry, id: TestId, naming: Naming) -> List<Text> {
  if not entry.origin.is_empty() {
    original = entry.original_place()
    if naming.identify_at(original, entry.name) == id { return naming.joined(original).suites }
  }

  naming.joined(entry.place).suites
}
