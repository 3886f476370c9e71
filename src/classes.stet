// Settles on one spelling of a class that reports nest differently. One may have the class
// com.shop.Cart, and another Cart inside the suite com.shop, or inside shop inside com.
import ./places { Place }
import ./reports { Report }
import ./spelling { dotted_from, full_class, has_class, outer_suites }

// A class and a name.
pub type Title = (Text, Text)

// What a place becomes once its class is spelled in full. It borrows the suites that are left.
pub data FullPlace { suites: [Text], class_name: Text }

pub type Classes {
  known: Set<Text>,
  longest: Size,
  exact: Set<Title>,  // Some entry says that these have no other spelling.
  renamed: Map<Title, Text>,
  reports: ProofOnly<List<Report>>,  // All that it has learned from.
}
  claim every class_name: Text { @known.has(class_name) == has_class(@reports, class_name) }
  claim every class_name in @known { class_name.size <= @longest }
  claim every title: Title {
    @exact.has(title) == spelling.has_exact_title(@reports, title.0, title.1)
  }

  claim every (short, _), full in @renamed { full.size > short.size }

pub fn Classes.learn(reports: [Report], baseline: [Report]) -> Classes {
  claim result.is_learned_from(reports, baseline)

  var classes = Classes {
    known: Set(),
    longest: 0,
    exact: Set(),
    renamed: Map(),
    reports: proof_only([]),
  }

  for at, report in reports {
    invariant classes.reports == reports[..at]

    classes.add_known(report)
  }

  for at, report in baseline {
    invariant classes.reports == reports + baseline[..at]

    classes.add_known(report)
  }

  classes.renamed = classes.renames(reports, baseline)
  classes
}

pub spec fn Classes.is_learned_from(self, reports: [Report], baseline: [Report]) -> Bool {
  @reports == reports + baseline and are_sound(@renamed, reports, baseline)
}

// Each new class may stand for the old one, and none stands for two.
spec fn are_sound(renames: Map<Title, Text>, reports: [Report], baseline: [Report]) -> Bool {
  every (short, name), full in renames {
    spelling.may_stand_for(full, short, name, reports, baseline)
      and every (other, other_name), other_full in renames {
        if other_name == name and other_full == full { other == short }
      }
  }
}

fn Classes.add_known(edit self, report: Report) {
  claim @reports == old @reports + [report]

  for at, entry in report.entries {
    invariant every class_name: Text {
      @known.has(class_name)
        == ((old @known).has(class_name)
          or any each in report.entries[..at] { each.place.class_name == class_name })
    }

    invariant every class_name in @known { class_name.size <= @longest }
    invariant every title: Title {
      @exact.has(title)
        == ((old @exact).has(title) or any each in report.entries[..at] {
          each.place.is_class_exact and each.place.class_name == title.0 and each.name == title.1
        })
    }

    @known.add(entry.place.class_name)
    @longest = max(@longest, entry.place.class_name.size)
    if entry.place.is_class_exact { @exact.add((entry.place.class_name, entry.name)) }
  }

  @reports = proof_only(@reports + [report])
}

// The baseline's Cart may be this run's shop.Cart, with no suite `shop` around it to show that. So
// a test that would seem missing is taken to be a new one whose class only adds a package, unless
// either class is exact.
fn Classes.renames(self, reports: [Report], baseline: [Report]) -> Map<Title, Text> {
  proved require @reports == reports + baseline
  claim are_sound(result, reports, baseline)

  var renames = Map<Title, Text>()
  if baseline.is_empty() { return renames }

  current = @titles_in(reports)
  expected = @titles_in(baseline)
  missing = expected.difference(current).difference(@exact)
  added = current.difference(expected).difference(@exact).keys()
  for at, (full, name) in added {
    invariant are_sound(renames, reports, baseline)
    invariant every (_, done_name), done in renames { added[..at].has((done, done_name)) }

    prove every before in 0..at { added[before] != added[at] }
    prove every (_, done_name), done in renames { done != full or done_name != name }
    if without_package(full, name, missing) is some(short) { renames[(short, name)] = full }
  }

  renames
}

// Returns the longest class in `missing` to which `full` only adds a package.
fn without_package(full: Str, name: Str, missing: Set<Title>) -> Text? {
  claim if result is some(short) {
    spelling.adds_package(full, short) and missing.has((short, name))
  }

  var short = full
  while short.cut('.') is (_, some(rest)) {
    short = rest
    if missing.has((short, name)) { return short }
  }

  none
}

fn Classes.titles_in(self, reports: [Report]) -> Set<Title> {
  claim every title: Title {
    result.has(title) == spelling.has_title(reports, title.0, title.1, @reports)
  }

  var titles = Set<Title>()
  for done, report in reports {
    invariant every title: Title {
      titles.has(title) == spelling.has_title(reports[..done], title.0, title.1, @reports)
    }

    for at, entry in report.entries {
      invariant every title: Title {
        titles.has(title)
          == (spelling.has_title(reports[..done], title.0, title.1, @reports)
            or any each in report.entries[..at] {
              each.name == title.1 and full_class(each.place, @reports) == title.0
            })
      }

      titles.add((@joined(entry.place).class_name, entry.name))
    }
  }

  titles
}

// Joins on as many of the innermost suites as make the name of a class that some report has.
pub fn Classes.joined(self, place: Place) -> FullPlace {
  claim result.class_name == full_class(place, @reports)
  claim result.suites == outer_suites(place, @reports)

  var full = FullPlace { suites: place.suites, class_name: place.class_name }
  if place.is_class_exact { return full }

  var dotted = place.class_name
  for index, suite in reverse place.suites {
    invariant full.class_name == dotted_from(place, full.suites.size)
    invariant full.suites.size == place.suites.size or @known.has(full.class_name)
    invariant every first in index..full.suites.size {
      not has_class(@reports, dotted_from(place, first))
    }

    dotted = "{suite}.{dotted}"
    prove dotted == dotted_from(place, index)
    prove every first in 0..=index { dotted.size <= dotted_from(place, first).size } by {
      spelling.joining_more_is_longer(place, first, index)
    }

    prove every first in 0..=index {
      if has_class(@reports, dotted_from(place, first)) {
        dotted_from(place, first).size <= @longest
      }
    }

    if dotted.size > @longest { break }
    if @known.has(dotted) {
      full = FullPlace { suites: place.suites[..index], class_name: dotted }
    }
  }

  full
}

// A test's full class, or the new one that stands for it.
pub spec fn Classes.class_of(self, place: Place, name: [u8]) -> [u8] {
  full = full_class(place, @reports)
  rename = @renamed.entry_list().first_where(each => each.key.0 == full and each.key.1 == name)
    else return full
  rename.value
}

pub spec fn Classes.suites_of(self, place: Place) -> [Text] { outer_suites(place, @reports) }

// Spells the class in full, and then gives way to any new class that stands for it.
pub fn Classes.settled(self, place: Place, name: Str) -> FullPlace {
  claim result.class_name == @class_of(place, name) and result.suites == @suites_of(place)
  claim if result.class_name == place.class_name { result.suites == place.suites }

  full = @joined(place)
  class_name = @renamed.get((full.class_name, name)) else return full
  FullPlace { suites: full.suites, class_name }
}

// Whether a test that's been placed must keep its class when it's read back from a merged report.
// Its suites may now spell another class with it, since the ones between them have been dropped.
pub fn Classes.is_exact(self, place: Place, name: Str) -> Bool {
  @exact.has((place.class_name, name)) or @joined(place).class_name != place.class_name
}
