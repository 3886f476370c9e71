// A merged report nests a test in only the suites that told it apart then. Others may do so in a
// later run, so it also gives the test's *origin*: the host and all the suites around its class,
// where it was first listed.
import ./classes { Title }
import ./identity { Naming, TestId }
import ./places { Place }
import ./reports { Entry, Report }
import ./runs { Tests }

pub type Origins = Map<TestId, List<Text>>

// Returns each test's origin, from the first of the reports' entries for it, or else the
// baseline's.
pub fn gather(tests: Tests, reports: [Report], baseline: [Report], naming: Naming) -> Origins {
  var origins: Origins = Map()
  for listing in [reports, baseline] {
    for report in listing {
      for entry in report.entries {
        if origins.size == tests.size { return origins }
        id = naming.identify(entry)
        if tests.has(id) and not origins.has(id) { origins[id] = origin_of(entry, id, naming) }
      }
    }
  }

  origins
}

// An origin is handed on from one merge to the next, unless it would now be another test's.
fn origin_of(entry: Entry, id: TestId, naming: Naming) -> List<Text> {
  if not entry.origin.is_empty() {
    original = entry.original_place()
    if naming.identify_at(original, entry.name) == id { return naming.joined(original).suites }
  }

  naming.joined(entry.place).suites
}

// Learns how the tests are named. Any of a merged baseline's tests that has moved is first nested
// as a merge would nest it today.
pub fn learn_naming(reports: [Report], edit baseline: [Report], separate: [Text]) -> Naming {
  claim result.is_learned_from(reports, baseline)
  claim every suite: Text { result.separates(suite) == separate.has(suite) }

  // **Nothing of the baseline is lost,** and an entry with no origin is left as it was.
  claim are_renested(baseline, old baseline)

  naming = Naming.learn(reports, baseline, separate)
  moved = moved_titles(reports, baseline, naming)
  if moved.is_empty() { return naming }
  for edit report in baseline { renest_report(edit report, moved, naming) }
  Naming.learn(reports, baseline, separate)
}

// A test has moved if more of its origin now tells it apart. So has one that this run lists in the
// class that its origin spells, such as shop.Cart, since a namesake could be taken for that.
fn moved_titles(reports: [Report], baseline: [Report], naming: Naming) -> Set<Title> {
  telling = naming.telling_suites()
  var moved = Set<Title>(), by_full_title = Map<Title, List<Title>>()
  for report in baseline {
    for entry in report.entries {
      if entry.origin.is_empty() { continue }
      if is_told_apart_anew(entry, naming, telling) {
        moved.add((entry.place.class_name, entry.name))
      }

      full = naming.joined(entry.original_place()).class_name
      if full != entry.place.class_name {
        by_full_title.get_or_insert((full, entry.name), [])
          .push((entry.place.class_name, entry.name))
      }
    }
  }

  if by_full_title.is_empty() { return moved }
  for report in reports {
    for entry in report.entries {
      titles =
        by_full_title.swap_remove((naming.joined(entry.place).class_name, entry.name)) else continue
      moved.extend(titles)
    }
  }

  moved
}

// `telling` has the suites that tell any test apart. It rules out most entries quickly.
fn is_told_apart_anew(entry: Entry, naming: Naming, telling: Set<Text>) -> Bool {
  if entry.origin.count(suite => telling.has(suite))
      == entry.place.suites.count(suite => telling.has(suite)) {
    return false
  }

  nesting = Set.of(entry.place.suites)
  in_own_class = Place {
    suites: entry.origin,
    class_name: entry.place.class_name,
    is_class_exact: true,
  }

  naming.identify_at(in_own_class, entry.name).suites.any(suite => not nesting.has(suite))
}

// Namesakes move together, so that their class keeps one spelling. `--separate` may now name any
// suite of their origins.
fn renest_report(edit report: Report, moved: Set<Title>, naming: Naming) {
  claim is_renested(report, old report)

  var surroundings = Set.of(report.surroundings)
  for at, edit entry in report.entries {
    invariant every next in at..report.entries.size {
      report.entries[next] == (old report).entries[next]
    }

    invariant every name: Text {
      if surroundings.has(name) {
        (old report).surroundings.has(name)
          or any each in (old report).entries { each.origin.has(name) }
      }
    }

    if entry.origin.is_empty() or not moved.has((entry.place.class_name, entry.name)) { continue }
    surroundings.extend(entry.origin)
    renest(edit entry, naming)
  }

  report.surroundings = surroundings.keys()
}

// The rest of its origin is left out, or two namesakes' shards and hosts would tell them apart.
fn renest(edit entry: Entry, naming: Naming) {
  claim entry.name == old entry.name and entry.attempts == old entry.attempts
  claim if old entry.place.is_class_exact {
    entry.place.is_class_exact and entry.place.class_name == old entry.place.class_name
  }

  original = entry.original_place()
  place = naming.joined(original)
  telling = Set.of(entry.place.suites + naming.identify_at(original, entry.name).suites)
  entry.place.suites = place.suites.filter(suite => telling.has(suite))
  entry.place.class_name = place.class_name
  entry.origin = place.suites

  id = TestId { suites: entry.place.suites, class_name: entry.place.class_name, name: entry.name }
  if naming.is_class_exact(id) { entry.place.is_class_exact = true }
}

// Whether `baseline` has all the damage and entries of `given`, though some may be nested anew.
pub spec fn are_renested(baseline: [Report], given: [Report]) -> Bool {
  baseline.size == given.size and every at, report in baseline { is_renested(report, given[at]) }
}

spec fn is_renested(report: Report, given: Report) -> Bool {
  report.name == given.name
    and report.damage == given.damage
    and report.listed_damage == given.listed_damage
    and (every name in report.surroundings {
      given.surroundings.has(name) or any entry in given.entries { entry.origin.has(name) }
    })
    and report.entries.size == given.entries.size
    and every at, entry in report.entries { is_same_listing(entry, given.entries[at]) }
}

spec fn is_same_listing(entry: Entry, given: Entry) -> Bool {
  if given.origin.is_empty() { return entry == given }
  entry.name == given.name
    and entry.attempts == given.attempts
    and (not given.place.is_class_exact
      or (entry.place.is_class_exact and entry.place.class_name == given.place.class_name))
}
