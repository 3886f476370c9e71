// Nests a merged baseline's tests anew, by their origins, so that each is expected where the
// unmerged baseline would expect it.
import ./classes { Title }
import ./identity { Naming, TestId }
import ./places { Place }
import ./reports { Entry, Report }
import ./spelling

// What a merge needs besides the reports. Nesting changes how tests are named, so they go together.
pub data Renested { baseline: List<Report>, naming: Naming }

// The naming shows which tests have moved, and is learned again if any has.
pub fn renest(take baseline: List<Report>, reports: [Report], separate: [Text]) -> Renested {
  claim result.naming.is_learned_from(reports, result.baseline)
  claim every suite: Text { result.naming.separates(suite) == separate.has(suite) }

  // **Nothing of the baseline is lost,** and an entry with no origin is left as it was.
  claim are_renested(result.baseline, old baseline)

  var naming = Naming.learn(reports, baseline, separate)
  moved = moved_titles(reports, baseline, naming)
  if not moved.is_empty() {
    for edit report in baseline { renest_report(edit report, moved, naming) }
    naming = Naming.learn(reports, baseline, separate)
  }

  Renested { baseline, naming }
}

// A test has moved if more of its origin now tells it apart. So has one that this run lists in the
// class that its origin spells, such as shop.Cart, since a namesake could be taken for that.
fn moved_titles(reports: [Report], baseline: [Report], naming: Naming) -> Set<Title> {
  distinguishing = naming.distinguishing_suites()
  var moved = Set<Title>(), by_full_title = Map<Title, List<Title>>()
  for report in baseline {
    for entry in report.entries {
      if entry.origin.is_empty() { continue }
      if is_told_apart_anew(entry, naming, distinguishing) {
        moved.add((entry.place.class_name, entry.name))
      }

      full = naming.joined(entry.original_place()).class_name
      if full != entry.place.class_name {
        by_full_title.get_or_insert((full, entry.name), [])
          .push((entry.place.class_name, entry.name))
      }
    }
  }

  if by_full_title.is_empty() { return moved }
  for report in reports {
    for entry in report.entries {
      titles =
        by_full_title.swap_remove((naming.joined(entry.place).class_name, entry.name)) else continue
      moved.extend(titles)
    }
  }

  moved
}

// Whether its origin has a distinguishing suite that it isn't nested in. `distinguishing` has those
// of all tests, and rules out most entries quickly.
fn is_told_apart_anew(entry: Entry, naming: Naming, distinguishing: Set<Text>) -> Bool {
  if entry.origin.count(suite => distinguishing.has(suite))
      == entry.place.suites.count(suite => distinguishing.has(suite)) {
    return false
  }

  // The class is marked exact so that no suite joins it. Otherwise Cart from the suite shop could
  // become shop.Cart, and leave no sign that shop is now distinguishing.
  in_own_class = Place {
    suites: entry.origin,
    class_name: entry.place.class_name,
    is_class_exact: true,
  }

  nesting = Set.of(entry.place.suites)
  naming.identify_at(in_own_class, entry.name).suites.any(suite => not nesting.has(suite))
}

// Namesakes move together, so that their class keeps one spelling. `--separate` may now name any
// suite of their origins.
fn renest_report(edit report: Report, moved: Set<Title>, naming: Naming) {
  claim is_renested(report, old report)

  var surroundings = Set.of(report.surroundings)
  for at, edit entry in report.entries {
    invariant every next in at..report.entries.size {
      report.entries[next] == (old report).entries[next]
    }

    invariant every name: Text {
      if surroundings.has(name) {
        (old report).surroundings.has(name)
          or any each in (old report).entries { each.origin.has(name) }
      }
    }

    if entry.origin.is_empty() or not moved.has((entry.place.class_name, entry.name)) { continue }
    surroundings.extend(entry.origin)
    renest_entry(edit entry, naming)
  }

  report.surroundings = surroundings.keys()
}

// The rest of its origin is left out, or two namesakes' shards and hosts would tell them apart.
fn renest_entry(edit entry: Entry, naming: Naming) {
  proved require not entry.origin.is_empty()
  claim is_same_listing(entry, old entry)

  original = entry.original_place()
  full = naming.joined(original)
  kept = Set.of(entry.place.suites + naming.identify_at(original, entry.name).suites)
  entry.place.suites = full.suites.filter(suite => kept.has(suite))
  entry.place.class_name = full.class_name
  entry.origin = full.suites

  id = TestId { suites: entry.place.suites, class_name: entry.place.class_name, name: entry.name }
  if naming.is_class_exact(id) { entry.place.is_class_exact = true }
}

// Whether `baseline` has all the damage and entries of `given`, though some may be nested anew.
pub spec fn are_renested(baseline: [Report], given: [Report]) -> Bool {
  baseline.size == given.size and every at, report in baseline { is_renested(report, given[at]) }
}

spec fn is_renested(report: Report, given: Report) -> Bool {
  report.name == given.name
    and report.damage == given.damage
    and report.listed_damage == given.listed_damage
    and (every name in report.surroundings {
      given.surroundings.has(name) or any entry in given.entries { entry.origin.has(name) }
    })
    and report.entries.size == given.entries.size
    and every at, entry in report.entries { is_same_listing(entry, given.entries[at]) }
}

spec fn is_same_listing(entry: Entry, given: Entry) -> Bool {
  if given.origin.is_empty() { return entry == given }
  entry.name == given.name
    and entry.attempts == given.attempts
    and keeps_class(entry, given)
    and (not given.place.is_class_exact
      or (entry.place.is_class_exact and entry.place.class_name == given.place.class_name))
}

// **The class stays, or only gains suites of its origin in front.** Those are the innermost ones,
// and the rest are still its origin.
spec fn keeps_class(entry: Entry, given: Entry) -> Bool {
  left = entry.origin.size
  original = Place { ..given.place, suites: given.origin }
  left <= given.origin.size
    and entry.origin == given.origin[..left]
    and entry.place.class_name == spelling.dotted_from(original, left)
}
