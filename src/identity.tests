import ./places { Place }

// An entry from a path such as suite/class/name.
fn entry_at(path: Str) -> Entry {
  var suites = path.split('/').map(part => "{part}")
  name = suites.pop() else panic("a path has a name")
  class_name = suites.pop() else panic("a path has a class")
  Entry { place: Place { suites, class_name }, name, attempts: [] }
}

// Each report is given as its paths, with spaces between them.
fn reports_of(listings: [Text]) -> List<Report> {
  listings.map(listing => Report { name: "", entries: listing.words().map(entry_at) })
}

// The label of every entry, in order, with the baseline's last.
fn labels(listings: [Text], separate: [Text] = [], baseline: [Text] = []) -> List<Text> {
  reports = reports_of(listings)
  last_good = reports_of(baseline)
  naming = Naming.learn(reports, last_good, separate)
  (reports + last_good).flat_map(
    report => report.entries.map(entry => naming.identify(entry).label())
  )
}

test "the suites around a class don't matter" {
  expect labels(["all/shard-1/Cart/adds", "retry/Cart/adds", "Cart/adds"])
    == ["Cart > adds", "Cart > adds", "Cart > adds"]
}

test "classes and names do" {
  expect labels(["Cart/adds", "List/adds Cart/removes"])
    == ["Cart > adds", "List > adds", "Cart > removes"]
}

test "one report's two places are two tests, and a retry finds the right one" {
  expect labels([
    "retry/firefox/Login/works",
    "shard/chromium/ui/Login/works shard/firefox/ui/Login/works",
  ]) == ["firefox > Login > works", "chromium > Login > works", "firefox > Login > works"]
}

test "a retry that names neither place matches neither" {
  expect labels(["a/Login/works b/Login/works", "Login/works"])
    == ["a > Login > works", "b > Login > works", "Login > works"]
}

test "a suite distinguishes only the tests that were listed twice" {
  expect labels(["a/Login/works b/Login/works a/Login/fails"])[2] == "Login > fails"
}

test "the user can name suites that always distinguish" {
  expect labels(["1/linux/Cart/adds", "2/windows/Cart/adds"], separate: ["linux", "windows"])
    == ["linux > Cart > adds", "windows > Cart > adds"]
}

test "nested suites match a dotted class" {
  expect labels(["shard/com/shop/Cart/adds", "com.shop/Cart/adds", "retry/com.shop.Cart/adds"])
    == List.filled(3, "com.shop.Cart > adds")
}

test "classes in different packages stay apart" {
  expect labels(["api.Utils/t", "web.Utils/t", "Utils/t"])
    == ["api.Utils > t", "web.Utils > t", "Utils > t"]
  expect labels(["api/Utils/t web/Utils/t", "web.Utils/t", "Utils/t"])
    == ["api > Utils > t", "web.Utils > t", "web.Utils > t", "Utils > t"]
}

test "a baseline follows when a class is first spelled in full" {
  expect labels(["shop/Cart/adds", "shop.Cart/adds"], baseline: ["Cart/adds"])
    == List.filled(3, "shop.Cart > adds")
  expect labels(["com.shop.Cart/adds"], baseline: ["Cart/adds"])
    == List.filled(2, "com.shop.Cart > adds")
}

test "but not if it has both spellings, since one of them is then missing" {
  expect labels(["shop/Cart/adds"], baseline: ["Cart/adds shop.Cart/adds"])
    == ["shop.Cart > adds", "Cart > adds", "shop.Cart > adds"]
}

test "one test can't stand for two of the baseline's" {
  expect labels(["com.shop.Cart/adds"], baseline: ["Cart/adds shop.Cart/adds"])
    == ["com.shop.Cart > adds", "Cart > adds", "com.shop.Cart > adds"]
}

type SuiteName = a | b | c

fn entry_in(place: [SuiteName]) -> Entry {
  suites = place.map(suite => "{suite.name}")
  Entry { place: Place { suites, class_name: "C" }, name: "t", attempts: [] }
}

test "entries in one report are the same test only if they're in the same place" (
  places: List<List<SuiteName>>,
  elsewhere: List<List<SuiteName>>,
) {
  report = Report { name: "", entries: places.map(place => entry_in(place)) }
  other = Report { name: "", entries: elsewhere.map(place => entry_in(place)) }
  naming = Naming.learn([other, report], [], [])
  for first in report.entries {
    for second in report.entries {
      expect (naming.identify(first) == naming.identify(second)) == (first == second)
    }
  }
}

// Comparing each place with only the first would leave out `n`, and confuse the other two.
test "three places that differ only in order are three tests" {
  expect labels(["n/C/t a/n/C/t n/a/C/t"]) == ["n > C > t", "a > n > C > t", "n > a > C > t"]
}
