// Works out which entries are attempts at the same test.
//
// Entries with the same class and name are one test, whatever suites they're in, since those are
// mostly named for a worker or a retry. But if one report lists that class and name in two places,
// as under `chromium` and `firefox`, then they're two tests. The suites in which the places differ
// are *distinguishing*, and become part of the identity of that class and name in every report.
import ./classes { Classes, Title }
import ./reports { Entry, Report }

// `suites` has only the distinguishing ones, so it's usually empty.
pub data TestId { suites: List<Text>, class_name: Text, name: Text }

pub TestId is Ordered

pub fn TestId.label(self) -> Text {
  (@suites + [@class_name, @name]).filter(part => not part.is_empty()).join(" > ")
}

// What the reports, taken together, show about how their tests are named.
pub type Naming {
  classes: Classes,
  separate: Set<Text>,  // These suites always distinguish, because the user said so.
  distinguishing: Map<Title, Set<Text>>,
}

pub fn Naming.learn(reports: [Report], baseline: [Report], separate: [Text]) -> Naming {
  classes = Classes.learn(reports, baseline)
  var naming = Naming { classes, separate: Set.of(separate), distinguishing: Map() }
  for report in reports { naming.learn_distinguishing(report) }
  for report in baseline { naming.learn_distinguishing(report) }
  naming
}

fn Naming.learn_distinguishing(edit self, report: Report) {
  var places_by_title = Map<Title, List<[Text]>>()
  for entry in report.entries {
    places_by_title.get_or_insert((entry.class_name, entry.name), []).push(entry.suites)

    // It may have namesakes under either spelling of its class.
    place = @classes.place_of(entry)
    if place.class_name != entry.class_name {
      places_by_title.get_or_insert((place.class_name, entry.name), []).push(place.suites)
    }
  }

  for title, places in places_by_title {
    suites = differing_suites(places)
    if not suites.is_empty() { @distinguishing.get_or_insert(title, Set()).extend(suites) }
  }
}

// Returns what's left of the places without the suites that they all begin or end with.
fn differing_suites(places: [[Text]]) -> List<Text> {
  shortest = places.min_by(place => place.size) else return []
  var start = 0, end = 0
  while start < shortest.size and places.all(place => place[start] == shortest[start]) {
    start += 1
  }

  while start + end < shortest.size
      and places.all(place => place[place.size - 1 - end] == shortest[shortest.size - 1 - end]) {
    end += 1
  }

  places.flat_map(place => copy place[start..place.size - end])
}

pub fn Naming.identify(self, entry: Entry) -> TestId {
  place = @classes.place_of(entry)
  distinguishing = @distinguishing.get((place.class_name, entry.name))
  suites = place.suites.filter(
    suite => @separate.has(suite) or (distinguishing is some(names) and names.has(suite))
  )

  TestId { suites, class_name: place.class_name, name: entry.name }
}

pub fn Naming.is_class_exact(self, id: TestId) -> Bool {
  @classes.is_exact(id.suites, id.class_name, id.name)
}
