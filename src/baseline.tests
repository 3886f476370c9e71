// A merged report, used as the baseline for the same reports, shows no test as new and none as
// never run. For other reports, it expects each test where its own reports would.
import ./merged
import ./reports { Report }
import ./runs { Rules }
import ./samples { Word, Wrappers, node_case, passing, run_of, suite, wrapped }
import ./summary

fn expect_no_change(files: [Text], separate: [Text] = []) {
  first = run_of(files, separate: separate)
  second = run_of(files, Rules {}, [merged.xml(first)], separate)
  expect second.last_good.keys().sorted() == second.tests.keys().sorted()
  expect second.tests == first.tests
}

// One report that lists the same body on two hosts.
fn on_two_hosts(body: Str) -> Text {
  on_host = ["shop", "web"].map(host => "<testsuites hostname='{host}'>{body}</testsuites>")
  "<testsuites>{on_host.join("")}</testsuites>"
}

test "a test with no class matches itself" {
  expect_no_change([on_two_hosts(each(node_case("works"), passing("works")))])
}

test "a test whose class is Node's classname matches itself" {
  expect_no_change([on_two_hosts(suite("test", each(node_case("works"), passing("works"))))])
}

test "a test whose host and class spell another class matches itself" {
  case = each(node_case("works"), passing("works"))
  cart = "<testsuites name='all'>{suite("Cart", case)}</testsuites>"
  expect_no_change([on_two_hosts(cart), suite("shop.Cart", case)])
}

test "a report that's still damaged isn't a test that never ran" {
  expect_no_change([suite("Cart", passing("works")), "<testsuite"])
}

test "but a baseline that lost results still stops a pass" {
  works = suite("Cart", passing("works"))
  damaged = run_of([works, "<testsuite"])
  missing = run_of([works], baseline: [suite("Db", passing("opens"))])
  expect run_of([works], baseline: [merged.xml(each(damaged, missing))]).verdict == :incomplete
}

// All of them have one name, so that they often clash.
data Listing { wrappers: Wrappers, class: Word }

fn xml_of(listings: [Listing]) -> Text {
  cases = listings.map(
    each => wrapped("<testcase classname='{each.class.spelling}' name='works'/>", each.wrappers)
  )
  "<testsuites>{cases.join("")}</testsuites>"
}

test "every test matches itself, and is still its own test when it's merged again" (
  reports: List<List<Listing>>,
  separate: List<Word>,
  cut_at: u8?,
) {
  files = reports.map(listings => xml_of(listings))
  names = separate.map(word => "{word.spelling}")
  expect_no_change(files, names)
  if cut_at is some(size) {
    expect_no_change(files + files.map(xml => "{xml.first_bytes(size)}"), names)
  }

  first = run_of(files, separate: names)
  expect run_of([merged.xml(first)]).tests.size == first.tests.size
}

// Drops each listing that would put one test in a second place, which a merged report forgets.
fn in_one_place_each(reports: [FewListings], separate: [Text]) -> List<Text> {
  var files = List<Text>()
  for listings in reports {
    var kept = List<Listing>()
    for listing in listings {
      tried = files + [xml_of(kept + [listing])]
      entries = tried.flat_map(xml => Report.read("", xml).entries)
      places = Set.of(entries.map(entry => (entry.place.suites, entry.place.class_name)))
      if places.size == run_of(tried, separate: separate).tests.size { kept.push(listing) }
    }

    files.push(xml_of(kept))
  }

  files
}

type FewListings = List<Listing> where it.size <= 4
type FewReports = List<FewListings> where it.size <= 3

// With no dot in any name, each class has only one spelling.
fn undotted(reports: [FewListings]) -> List<FewListings> {
  reports.map(listings => listings.filter(listing => {
    listing.class != :dotted and listing.wrappers.all(each => each.name != :dotted)
  }))
}

test "a merged baseline expects just what its reports would, whatever tells tests apart now" (
  earlier: FewReports,
  added: FewReports,
  separate: List<Word>,
  separated_before: u8,
  is_staged: Bool,
) {
  names = separate.map(word => "{word.spelling}")
  old_names = names.first_items(separated_before % 3)
  good = in_one_place_each(undotted(earlier), old_names)
  var baseline = merged.xml(run_of(good, separate: old_names))
  if is_staged {
    baseline = merged.xml(run_of([baseline], separate: old_names))
  }

  others = undotted(added).map(listings => xml_of(listings))
  together = xml_of(undotted(earlier + added).flat_map(listings => listings))
  for files in [others, good + others, [together]] {
    expect summary.text(run_of(files, Rules {}, [baseline], names))
      == summary.text(run_of(files, Rules {}, good, names))
  }
}

// The harm, whatever the rule is: a run that only adds tests is stopped.
test "a test that gains namesakes still matches, even if they spell its class in full" (
  listing: Listing,
  others: FewListings,
  separate: List<Word>,
) {
  baseline = merged.xml(run_of([xml_of([listing])]))
  names = separate.map(word => "{word.spelling}")
  expect run_of([xml_of(others + [listing])], Rules {}, [baseline], names).verdict == :passed
}
