// Settles on one spelling of a class that reports nest differently. One may have the class
// com.shop.Cart, and another Cart inside the suite com.shop, or inside shop inside com.
import ./reports { Entry, Report }

// A class and a name.
pub type Title = (Text, Text)

// Where an entry is, once its class is spelled in full.
pub data Place { suites: [Text], class_name: Text }

pub type Classes {
  known: Set<Text>,
  longest: Size,
  exact: Set<Title>,  // Some entry says that these have no other spelling.
  renamed: Map<Title, Text>,
}

pub fn Classes.learn(reports: [Report], baseline: [Report]) -> Classes {
  var classes = Classes { known: Set(), longest: 0, exact: Set(), renamed: Map() }
  for report in reports { classes.add_known(report) }
  for report in baseline { classes.add_known(report) }
  classes.renamed = classes.renames(reports, baseline)
  classes
}

fn Classes.add_known(edit self, report: Report) {
  for entry in report.entries {
    @known.add(entry.class_name)
    @longest = max(@longest, entry.class_name.size)
    if entry.is_class_exact { @exact.add((entry.class_name, entry.name)) }
  }
}

// A merged baseline has lost the suites around its classes, so its Cart may be this run's
// shop.Cart. A test that would seem missing is taken to be a new one whose class only adds a
// package, unless either class is exact.
fn Classes.renames(self, reports: [Report], baseline: [Report]) -> Map<Title, Text> {
  var renames = Map<Title, Text>()
  if baseline.is_empty() { return renames }

  current = @titles_in(reports)
  expected = @titles_in(baseline)
  missing = expected.difference(current).difference(@exact)
  for (full, name) in current.difference(expected).difference(@exact) {
    var short: Str = full
    while short.cut('.') is (_, some(rest)) {
      short = rest
      if missing.has((short, name)) {
        renames[(short, name)] = full
        break
      }
    }
  }

  renames
}

fn Classes.titles_in(self, reports: [Report]) -> Set<Title> {
  var titles = Set<Title>()
  for report in reports {
    for entry in report.entries { titles.add((@joined(entry).class_name, entry.name)) }
  }

  titles
}

// Joins on as many of the innermost suites as make the name of a class that some report has.
fn Classes.joined(self, entry: Entry) -> Place {
  var place = Place { suites: entry.suites, class_name: entry.class_name }
  if entry.is_class_exact { return place }

  var dotted = entry.class_name
  for index, suite in reverse entry.suites {
    dotted = "{suite}.{dotted}"
    if dotted.size > @longest { break }
    if @known.has(dotted) {
      place = Place { suites: entry.suites[..index], class_name: dotted }
    }
  }

  place
}

pub fn Classes.place_of(self, entry: Entry) -> Place {
  place = @joined(entry)
  class_name = @renamed.get((place.class_name, entry.name)) else return place
  Place { suites: place.suites, class_name }
}

// Whether a test that's been placed must keep its class when it's read back from a merged report.
// Its suites may now spell another class with it, since the ones between them have been dropped.
pub fn Classes.is_exact(self, suites: [Text], class_name: Str, name: Str) -> Bool {
  @exact.has((class_name, name))
    or @joined(Entry { suites, class_name, name, attempts: [] }).class_name != class_name
}
