// Makes up a run whose true results are known, writes it as XML in several nestings, and compares
// the merged report and the summary with a slow model that's written from the spec.
import ./junit { Document, Junit }
import ./merged
import ./runs { Rules, Verdict }
import ./samples { run_of }
import ./summary

type Class = cart | orders
type Name = adds | removes
type Platform = linux | mac

// `failures` has a word for each failed try.
table Result     | attributes: Str     | children: Str                  | failures: Str   | has_pass: Bool {
  pass           | ""                  | ""                             | ""              | true
  failure        | ""                  | "<failure message='wrong'/>"   | "Failure"       | false
  error          | ""                  | "<error/>"                     | "Error"         | false
  skip           | ""                  | "<skipped/>"                   | ""              | false
  flaky          | ""                  | "<flakyFailure/><flakyError/>" | "Failure Error" | true
  failed_again   | ""                  | "<error/><rerunFailure/>"      | "Error Failure" | false
  erred_again    | ""                  | "<failure/><rerunError/>"      | "Failure Error" | false
  failed_skipped | ""                  | "<flakyFailure/><skipped/>"    | "Failure"       | false
  succeeded      | "status='Success'"  | ""                             | ""              | true
  timed_out      | "status='timedout'" | ""                             | "Error"         | false
  hung_on_retry  | "status='hung'"     | "<flakyFailure/>"              | "Failure Error" | false
  failed_result  | "result='Failed'"   | ""                             | "Failure"       | false
  odd_result     | "result='crashed'"  | ""                             | "Error"         | false
  not_run        | "result='Skipped'"  | ""                             | ""              | false
}

table Time | spelling: Str | micros: Int {
  missing  | ""            | 0
  tiny     | "0.0004"      | 400
  long     | "1,234.5"     | 1_234_500_000
  negative | "-1"          | 0
}

data Try { class: Class, name: Name, platform: Platform?, result: Result, time: Time }

type Nesting = flat | in_shard | class_as_suite | packages_as_suites

// A platform is a suite or a hostname. If it's a suite, the report may name its machine.
type Wrapping = in_suite | as_host | in_suite_on_machine

data Worker { nesting: Nesting, wrapping: Wrapping, tries: List<Try> }

// Each of these comes after the worker's tries, so those all still count.
type Cut = in_entry | after_entry | with_tags_closed

fn xml_of(worker: Worker, cut: Cut? = none) -> Text {
  body = worker.tries.map(each => entry_xml(each, worker)).join("")
  declared = worker.tries.size + if cut == :with_tags_closed { 1 } else { 0 }
  machine = if worker.wrapping == :in_suite_on_machine { "ci-{worker.tries.size}" } else { "" }
  ending = match cut {
    some(:in_entry) => "<testcase classname='shop.cart' na"
    some(:after_entry) => ""
    some(:with_tags_closed) | none => "</testsuites>"
  }

  "<testsuites name='{worker.nesting.name}' hostname='{machine}' tests='{declared}'>{body}{ending}"
}

fn entry_xml(each: Try, worker: Worker) -> Text {
  class = each.class.name
  attributes = "name='{each.name.name}' time='{each.time.spelling}' {each.result.attributes}"
  rest = "{attributes}>{each.result.children}</testcase>"
  nested = match worker.nesting {
    :flat => "<testcase classname='shop.{class}' {rest}"
    :in_shard => "<testsuite name='shard'><testcase classname='shop.{class}' {rest}</testsuite>"
    :class_as_suite => "<testsuite name='shop.{class}'><testcase {rest}</testsuite>"
    :packages_as_suites =>
      "<testsuite name='shop'><testsuite name='{class}'><testcase {rest}</testsuite></testsuite>"
  }

  platform = each.platform else return nested
  attribute = if worker.wrapping == :as_host { "hostname" } else { "name" }
  "<testsuite {attribute}='{platform.name}'>{nested}</testsuite>"
}

// How a report gives the package: in the class, as a suite around it, or not at all.
type Spelling = dotted | nested | bare

data Listing { class: Class, name: Name, platform: Platform?, spelling: Spelling }

fn listing_of(each: Try, worker: Worker) -> Listing {
  spelling: Spelling = if worker.nesting == :packages_as_suites { :nested } else { :dotted }
  Listing { class: each.class, name: each.name, platform: each.platform, spelling }
}

fn listings_of(worker: Worker) -> List<Listing> {
  worker.tries.map(each => listing_of(each, worker))
}

fn is_namesake(a: Listing, b: Listing) -> Bool { a.class == b.class and a.name == b.name }

data World { reports: List<List<Listing>>, last_good: List<Listing>, separate: List<Platform> }

// Returns the test that a listing stands for, as a merged report lists it.
fn World.test_of(self, listing: Listing) -> Listing {
  every_report = @reports + [@last_good]
  tells_apart = listing.platform is some(platform)
    and (@separate.has(platform) or every_report.any(report => {
      platforms = report.filter(each => is_namesake(each, listing)).map(each => each.platform)
      platforms.has(platform) and platforms.any(other => other != platform)
    }))

  is_known = every_report.any(
    report => report.any(each => each.class == listing.class and each.spelling == :dotted)
  )
  has_run = @reports.any(report => report.any(each => is_namesake(each, listing)))
  Listing {
    ..listing,
    platform: if tells_apart { listing.platform } else { none },
    spelling: if is_known and (listing.spelling != :bare or has_run) { :dotted } else { :bare },
  }
}

fn Listing.class_name(self) -> Text {
  if @spelling == :dotted { "shop.{@class.name}" } else { "{@class.name}" }
}

// The suites that hold a test in the merged report, from the outermost in.
fn Listing.path(self) -> List<Text> {
  if @platform is some(platform) { ["{platform.name}", @class_name()] } else { [@class_name()] }
}

fn Listing.label(self) -> Text { "{@path().join(" > ")} > {@name.name}" }

// A test or a damaged report, and what the merged report should hold for it.
data Expected { path: List<Text>, name: Text, status: Text, tags: List<Text>, ms: Int }

fn expected_of(test: Listing, tries: [Try]) -> Expected {
  failures = tries.flat_map(each => each.result.failures.words().map(word => "{word}"))
  has_passed = tries.any(each => each.result.has_pass)
  (status, tags): (Text, List<Text>) = match failures {
    [] if has_passed => ("passed", [])
    [] if tries.is_empty() => ("never ran", ["error"])
    [] => ("skipped", ["skipped"])
    [_, ..] if has_passed => ("flaky", failures.map(kind => "flaky{kind}"))
    [first, ..] => ("failed", [first.lower_ascii()] + failures[1..].map(kind => "rerun{kind}"))
  }

  ms = (tries.sum(each => each.time.micros) + 500) / 1000
  Expected { path: test.path(), name: test.name.name, status, tags, ms }
}

fn modeled_verdict(statuses: [Text], fails_on_flaky: Bool) -> Verdict {
  if statuses.has("failed") or (fails_on_flaky and statuses.has("flaky")) { return :failed }
  if statuses.has("damaged") or statuses.has("never ran") { return :incomplete }
  if statuses.has("passed") or statuses.has("flaky") { :passed } else { :incomplete }
}

fn seconds(ms: Int) -> Text { "{ms / 1000}.{(ms % 1000).zero_pad(3)}" }

// A line for each test, and one for each suite with its totals. The root's path is empty.
fn modeled_outline(tests: [Expected]) -> List<Text> {
  var lines = tests.map(each => "{each.path} {each.name} {each.tags} {seconds(each.ms)}")
  var paths = Set.of([List<Text>()])
  for each in tests { paths.extend([each.path, each.path[..1]]) }
  for path in paths {
    beneath = tests.filter(each => each.path.first_items(path.size) == path)
    counts = ["failure", "error", "skipped"].map(tag => beneath.count(each => each.tags.has(tag)))
    lines.push(
      "{path} tests={beneath.size} failures={counts[0]} errors={counts[1]} skipped={counts[2]}"
        + " flakes={beneath.count(each => each.status == "flaky")}"
        + " time={seconds(beneath.sum(each => each.ms))}"
    )
  }

  lines.sorted()
}

fn path_of(document: Document, index: Size) -> List<Text> {
  suite = document.suites[index]
  parent = suite.parent else return []
  path_of(document, parent) + [suite.name]
}

// Go doesn't return all of a suite's totals, so those are taken from its line.
fn written_outline(xml: Str) -> List<Text> {
  document = Junit.parse(xml)
  expect document.syntax_error is none

  var lines = List<Text>()
  for case in document.cases {
    path = path_of(document, case.suite)
    expect path.last() == case.class_name
    lines.push("{path} {case.name} {case.children.map(child => child.tag)} {case.time}")
  }

  for index, line in xml.lines().filter(line => line.trim().starts_with("<testsuite")) {
    totals = line.cut_text(" tests=").1 else panic("every suite has totals")
    lines.push("{path_of(document, index)} tests={totals.trim_suffix(">").replace("\"", "")}")
  }

  lines.sorted()
}

// The tests that a summary lists under a title.
fn listed_under(title: Str, text: Str) -> List<Text> {
  section =
    text.split_text("\n\n").first_where(each => each.starts_with("{title} (")) else return []
  section.lines()
    .filter(line => line.contains(" > "))
    .map(line => "{line.cut('(').0.trim()}")
    .sorted()
}

// Names one of the baseline's tests, or its whole class, with --removed.
data Removal { pick: u8, is_of_class: Bool }

test "the merged report and the summary agree with the model" (
  workers: List<Worker>,
  cut_worker: (Worker, Cut)?,
  last_good: Worker?,
  is_merged: Bool,
  separate: List<Platform>,
  removals: List<Removal>,
  fails_on_flaky: Bool,
) {
  var files = workers.map(worker => xml_of(worker)), every_worker = copy workers
  var expected = List<Expected>()
  if cut_worker is some((worker, cut)) {
    files.push(xml_of(worker, cut))
    every_worker.push(worker)
    name = "{files.size}.xml"
    expected.push(Expected {
      path: ["(damaged reports)"],
      name,
      status: "damaged",
      tags: ["error"],
      ms: 0,
    })
  }

  separate_names = separate.map(platform => "{platform.name}")
  var world = World { reports: every_worker.map(listings_of), last_good: [], separate }
  var baseline = List<Text>()
  if last_good is some(worker) {
    baseline = [xml_of(worker)]
    world.last_good = listings_of(worker)
    if is_merged {
      earlier = World { reports: [world.last_good], last_good: [], separate }
      baseline = [merged.xml(run_of(baseline, separate: separate_names))]

      // A test whose platform has begun to tell it apart is where the unmerged report has it.
      world.last_good = world.last_good.map(listing => {
        written = earlier.test_of(listing)
        if world.test_of(listing).platform == written.platform { written } else { listing }
      })
    }
  }

  good_tests = world.last_good.map(listing => world.test_of(listing))
  var removed = Set<Text>()
  for removal in removals {
    test = good_tests.get(removal.pick % 8) else continue
    removed.add(if removal.is_of_class { test.class_name() } else { test.label() })
  }

  var tries_by_test = Map<Listing, List<Try>>()
  for worker in every_worker {
    for each in worker.tries {
      tries_by_test.get_or_insert(world.test_of(listing_of(each, worker)), []).push(each)
    }
  }

  for test in good_tests {
    is_excused = removed.has(test.class_name()) or removed.has(test.label())
    if not is_excused and not tries_by_test.has(test) { tries_by_test[test] = [] }
  }

  expected += tries_by_test.map((test, tries) => expected_of(test, tries))

  run = run_of(files, Rules { fails_on_flaky, removed }, baseline, separate_names)
  expect written_outline(merged.xml(run)) == modeled_outline(expected)
  expect run.verdict == modeled_verdict(expected.map(each => each.status), fails_on_flaky)

  text = summary.text(run)
  for title in ["Failed", "Flaky", "Never ran"] {
    tests = expected.filter(each => each.status == title.lower_ascii())
    expect listed_under(title, text)
      == tests.map(each => (each.path + [each.name]).join(" > ")).sorted()
  }
}
