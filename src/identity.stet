// Works out which entries are attempts at the same test.
//
// Entries with the same class and name are one test, whatever suites they're in, since those are
// mostly named for a worker or a retry. But if one report lists that class and name in two places,
// as under `chromium` and `firefox`, then they're two tests. The suites in which the places differ
// are *distinguishing*, and become part of the identity of that class and name in every report.
part identity_terms

import json { Json }
import ./classes { Classes, FullPlace, Title }
import ./places { Place }
import ./reports { Entry, Report }
import ./spelling { full_class, may_stand_for, outer_suites }

// `suites` has only the distinguishing ones, so it's usually empty.
pub data TestId { suites: List<Text>, class_name: Text, name: Text }

pub TestId is Ordered
pub TestId is Json { class_name as "class" }

pub fn TestId.label(self) -> Text {
  (@suites + [@class_name, @name]).filter(part => not part.is_empty()).join(" > ")
}

// A class under distinguishing suites, such as `firefox > shop.Cart`, is a class of its own.
pub data Class { suites: List<Text>, name: Text }

pub fn TestId.class(self) -> Class { Class { suites: @suites, name: @class_name } }

// What the reports, taken together, show about how their tests are named.
pub type Naming {
  classes: Classes,
  separate: Set<Text>,  // These suites always distinguish, because the user said so.
  distinguishing: Distinguishing,
}

type Distinguishing = Map<Title, Set<Text>>

pub fn Naming.learn(reports: [Report], baseline: [Report], separate: [Text]) -> Naming {
  claim result.is_learned_from(reports, baseline)
  claim every suite: Text { result.separates(suite) == separate.has(suite) }

  classes = Classes.learn(reports, baseline)
  var distinguishing: Distinguishing = Map()
  for at, report in reports {
    invariant fits(distinguishing, reports[..at], classes)

    learn_distinguishing(edit distinguishing, report, classes)
  }

  for at, report in baseline {
    invariant fits(distinguishing, reports + baseline[..at], classes)

    learn_distinguishing(edit distinguishing, report, classes)
  }

  Naming { classes, separate: Set.of(separate), distinguishing }
}

pub spec fn Naming.is_learned_from(self, reports: [Report], baseline: [Report]) -> Bool {
  opaque
  @classes.is_learned_from(reports, baseline)
    and fits(@distinguishing, reports + baseline, @classes)
}

pub spec fn Naming.separates(self, suite: Text) -> Bool { @separate.has(suite) }

fn learn_distinguishing(edit distinguishing: Distinguishing, report: Report, classes: Classes) {
  claim tells_apart(distinguishing, report, classes)
  claim has_grown(distinguishing, old distinguishing)
  claim every title, _ in distinguishing {
    (old distinguishing).has(title) or lists_twice(report, title, classes)
  }

  by_title = places_by_title(report, classes)
  for title, places in by_title {
    invariant has_grown(distinguishing, old distinguishing)
    invariant every each, _ in distinguishing {
      (old distinguishing).has(each) or lists_twice(report, each, classes)
    }

    invariant every done, listed in by_title {
      _rest.has(done) or every a in listed {
        every b in listed { differ_only_in(a, b, suites_for(done, distinguishing)) }
      }
    }

    spec earlier = distinguishing
    suites = differing_suites(places)
    if not suites.is_empty() { distinguishing.get_or_insert(title, Set()).extend(suites) }
    prove has_grown(distinguishing, earlier)
    prove every suite in suites { suites_for(title, distinguishing).has(suite) }
  }
}

fn places_by_title(report: Report, classes: Classes) -> Map<Title, List<[Text]>> {
  claim are_places_of(result, report.entries, classes)

  var places = Map<Title, List<[Text]>>()
  for at, entry in report.entries {
    invariant are_places_of(places, report.entries[..at], classes)

    places.get_or_insert((entry.place.class_name, entry.name), []).push(entry.place.suites)

    // It may have namesakes under either spelling of its class.
    full = classes.settled(entry.place, entry.name)
    if full.class_name != entry.place.class_name {
      places.get_or_insert((full.class_name, entry.name), []).push(full.suites)
    }
  }

  places
}

// Returns what's left of the places without the suites that they all begin or end with.
fn differing_suites(places: [[Text]]) -> List<Text> {
  claim every a in places {
    every b in places { differ_only_in(a, b, result) }
  }

  claim if every a in places {
    every b in places { a == b }
  } {
    result.is_empty()
  }

  shortest = places.min_by(place => place.size) else return []
  var start = 0, end = 0
  while start < shortest.size and places.all(place => place[start] == shortest[start]) {
    invariant every place in places { place[..start] == shortest[..start] }

    start += 1
  }

  while start + end < shortest.size
      and places.all(place => place[place.size - 1 - end] == shortest[shortest.size - 1 - end]) {
    invariant every place in places { place[place.size - end..] == shortest[shortest.size - end..] }

    end += 1
  }

  middles = places.flat_map(place => copy place[start..place.size - end])

  prove every a in places {
    every b in places {
      have_same_ends(a, b, start, end)
        and has_middle(middles, a, start, end)
        and has_middle(middles, b, start, end)
    }
  }

  middles
}

spec fn Naming.keeps(self, suite: Text, title: Title) -> Bool {
  @separate.has(suite) or suites_for(title, @distinguishing).has(suite)
}

pub fn Naming.identify(self, entry: Entry) -> TestId {
  claim result.name == entry.name
    and result.class_name == @classes.class_of(entry.place, entry.name)
  claim result.suites == @classes.suites_of(entry.place)
    .filter(suite => @keeps(suite, (result.class_name, result.name)))

  @identify_at(entry.place, entry.name)
}

// Returns the test that an entry with this name would be, if it were listed in `place`.
pub fn Naming.identify_at(self, place: Place, name: Str) -> TestId {
  claim result.name == name and result.class_name == @classes.class_of(place, name)
  claim result.suites
    == @classes.suites_of(place).filter(suite => @keeps(suite, (result.class_name, result.name)))

  full = @classes.settled(place, name)
  distinguishing = @distinguishing.get((full.class_name, name))
  suites = full.suites.filter(
    suite => @separate.has(suite) or (distinguishing is some(names) and names.has(suite))
  )

  spec title = (full.class_name, name)
  prove every suite in full.suites {
    @keeps(suite, title)
      == (@separate.has(suite) or (distinguishing is some(names) and names.has(suite)))
  }

  prove suites == full.suites.filter(suite => @keeps(suite, title))
  TestId { suites, class_name: full.class_name, name }
}

// The suites that distinguish at least one test.
pub fn Naming.distinguishing_suites(self) -> Set<Text> {
  var suites = copy @separate
  for _, names in @distinguishing { suites.add_all(names) }
  suites
}

pub fn Naming.joined(self, place: Place) -> FullPlace { @classes.joined(place) }

pub fn Naming.is_class_exact(self, id: TestId) -> Bool {
  @classes.is_exact(Place { suites: id.suites, class_name: id.class_name }, id.name)
}

// **An entry keeps its name and its class.** A class is only spelled in full, or in the baseline
// gives way to a new one that adds a package. A Node test's class is exact, so neither happens to
// it.
pub proof fn keeps_its_title(
  naming: Naming,
  reports: [Report],
  baseline: [Report],
  report: Report,
  entry: Entry,
) {
  require naming.is_learned_from(reports, baseline)
  require (reports + baseline).has(report), report.entries.has(entry)

  spec id = naming.identify(entry)
  spec full = full_class(entry.place, reports + baseline)
  claim id.name == entry.name
  claim id.class_name == full or may_stand_for(id.class_name, full, id.name, reports, baseline)
  claim if reports.has(report) { id.class_name == full }
  claim if entry.place.is_class_exact { id.class_name == entry.place.class_name }
}

// **Two of the baseline's classes never become one,** or one result would answer for both.
pub proof fn keeps_classes_apart(
  naming: Naming,
  reports: [Report],
  baseline: [Report],
  a: Entry,
  b: Entry,
) {
  require naming.is_learned_from(reports, baseline)
  require any report in baseline { report.entries.has(a) }
  require any report in baseline { report.entries.has(b) }
  claim if naming.identify(a) == naming.identify(b) {
    full_class(a.place, reports + baseline) == full_class(b.place, reports + baseline)
  }
}

// **One report's two places are two tests,** or a pass on one browser would hide another's failure.
pub proof fn keeps_places_apart(
  naming: Naming,
  reports: [Report],
  baseline: [Report],
  report: Report,
  a: Entry,
  b: Entry,
) {
  require naming.is_learned_from(reports, baseline)
  require (reports + baseline).has(report), report.entries.has(a), report.entries.has(b)
  claim if naming.identify(a) == naming.identify(b) {
    outer_suites(a.place, reports + baseline) == outer_suites(b.place, reports + baseline)
  }

  if naming.identify(a) == naming.identify(b) {
    id = naming.identify(a)
    title = (id.class_name, id.name)
    prove is_listed_as(a, title, naming.classes) and is_listed_as(b, title, naming.classes)
    prove place_under(title, a, naming.classes) == naming.classes.suites_of(a.place)
    prove place_under(title, b, naming.classes) == naming.classes.suites_of(b.place)
    stay_apart(
      naming.classes.suites_of(a.place),
      naming.classes.suites_of(b.place),
      suites_for(title, naming.distinguishing),
      suite => naming.keeps(suite, title),
    )
  }
}

// **Nesting alone never splits a test.** A suite around it is part of its identity if the user
// named that suite, and otherwise only if some one report lists its class and name in two places.
pub proof fn ignores_nesting(naming: Naming, reports: [Report], baseline: [Report], entry: Entry) {
  require naming.is_learned_from(reports, baseline)

  spec id = naming.identify(entry)
  spec named =
    outer_suites(entry.place, reports + baseline).filter(suite => naming.separates(suite))
  claim every suite in named { id.suites.has(suite) }
  claim id.suites == named or any report in reports + baseline {
    lists_twice(report, (id.class_name, id.name), naming.classes)
  }
}
