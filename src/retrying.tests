// Makes up runs with setup failures and damaged reports, and compares their merge and their plan
// with a slow model that's written from README.md. Then it follows the plan, as a team would.
import ./attempts { Status }
import ./merged
import ./plans { Plan }
import ./reports { Report }
import ./runs { Rules, Run }
import ./samples { run_from }
import ./summary

// These two tables are in the merged report's order.
table Group | suite: Str | class: Str {
  classless | ""         | ""
  cart      | ""         | "Cart"
  firefox   | "firefox"  | "Cart"
}

table Name | spelling: Str | is_of_setup: Bool {
  empty    | ""            | true
  adds     | "adds"        | false
  method   | "classMethod" | true
  saves    | "saves"       | false
}

table Result | xml: Str          | has_failure: Bool | has_pass: Bool {
  pass       | ""                | false             | true
  failure    | "<failure/>"      | true              | false
  skip       | "<skipped/>"      | false             | false
  flaky      | "<flakyFailure/>" | true              | true
}

table Time | spelling: Str | micros: Int {
  missing  | ""            | 0
  tiny     | "0.0008"      | 800
  short    | "0.002"       | 2000
}

data Key { group: Group, name: Name }
data Try { key: Key, result: Result = :pass, time: Time = :missing }
data File { tries: List<Try>, is_cut: Bool = false }

fn label_of(group: Group, name: Str) -> Text {
  [group.suite, group.class, name]
    .filter(part => not part.is_empty())
    .map(part => "{part}")
    .join(" > ")
}

fn Key.label(self) -> Text { label_of(@group, @name.spelling) }

fn File.read(self, name: Str) -> Report {
  suites = @tries.map(each => {
    names = "classname='{each.key.group.class}' name='{each.key.name.spelling}'"
    case = "<testcase {names} time='{each.time.spelling}'>{each.result.xml}</testcase>"
    "<testsuite name='{each.key.group.suite}'>{case}</testsuite>"
  })

  Report.read(name, "<testsuites>{suites.join("")}{if @is_cut { "" } else { "</testsuites>" }}")
}

fn tries_at(key: Key, files: [File]) -> List<Try> {
  files.flat_map(file => file.tries.filter(each => each.key == key))
}

fn fails_in(key: Key, files: [File]) -> Bool {
  tries_at(key, files).any(each => each.result.has_failure)
}

fn passes_in(key: Key, files: [File]) -> Bool {
  tries_at(key, files).any(each => each.result.has_pass)
}

fn is_in(key: Key, files: [File]) -> Bool { not tries_at(key, files).is_empty() }

data World { files: List<File>, good: File, removed: List<Key> }

fn World.is_setup(self, key: Key, files: [File]) -> Bool {
  key.group != :classless
    and key.name.is_of_setup
    and fails_in(key, files)
    and not (is_in(key, [@good]) and not fails_in(key, [@good]))
}

// The label of a test with no name is also the name of its class.
fn World.expects(self, key: Key) -> Bool {
  is_removed = @removed.any(each => each.label() == key.label() or each.label() == key.group.class)
  is_in(key, [@good]) and not @is_setup(key, [@good]) and not is_removed
}

fn World.tests(self, group: Group) -> List<Key> {
  Name.all.map(name => Key { group, name }).filter(key => is_in(key, @files) or @expects(key))
}

fn World.setups(self, group: Group) -> List<Key> {
  @tests(group).filter(key => @is_setup(key, @files))
}

fn World.ordinary(self, group: Group) -> List<Key> {
  @tests(group).filter(key => not @is_setup(key, @files))
}

fn World.is_clearable(self, group: Group) -> Bool { @ordinary(group).any(key => @expects(key)) }

fn World.clears(self, file: File, group: Group) -> Bool {
  @is_clearable(group)
    and not file.is_cut
    and not @setups(group).any(key => fails_in(key, [file]))
    and @ordinary(group).all(key => is_in(key, [file]))
    and @ordinary(group).any(key => passes_in(key, [file]))
}

// A test's status, counting only the attempts from `files`.
fn World.status(self, key: Key, files: [File]) -> Status {
  is_cleared = @is_setup(key, @files) and files.any(file => @clears(file, key.group))
  match (passes_in(key, files) or is_cleared, fails_in(key, files)) {
    (true, true) => :flaky
    (true, false) => :passed
    (false, true) => :failed
    (false, false) => if is_in(key, files) { :skipped } else { :never_ran }
  }
}

fn World.is_discardable(self, file: File) -> Bool { file.is_cut and not @good.tries.is_empty() }

fn World.is_due(self, key: Key) -> Bool {
  remaining = @files.filter(file => not @is_discardable(file))
  [@status(key, @files), @status(key, remaining)].any(status => status is :failed | :never_ran)
}

fn World.discards(self, file: File) -> Bool {
  whole = @files.filter(each => not each.is_cut)
  @is_discardable(file) and not file.tries.any(each => {
    each.result.has_failure and @is_due(each.key) and not fails_in(each.key, whole)
  })
}

fn World.weight(self, key: Key) -> Int {
  tries = if is_in(key, [@good]) { tries_at(key, [@good]) } else { tries_at(key, @files) }
  max((tries.sum(each => each.time.micros) + 500) / 1000, 1)
}

data Batch { labels: List<Text>, reruns: List<Key> }

fn World.batches(self, group: Group) -> List<Batch> {
  ordinary = @ordinary(group)
  due = ordinary.filter(key => @is_due(key))
  if group == :classless {
    return due.map(key => Batch { labels: [key.label()], reruns: [key] })
  }

  has_due_setup = @is_clearable(group) and @setups(group).any(key => @is_due(key))
  if has_due_setup or (due == ordinary and not due.is_empty()) {
    return [Batch { labels: ["{label_of(group, "")} (whole class)"], reruns: ordinary }]
  }

  if due.is_empty() { [] } else { [Batch { labels: due.map(key => key.label()), reruns: due }] }
}

fn World.retries(self, worker_count: Int) -> List<Text> {
  batches = Group.all.flat_map(group => @batches(group))
  var left = batches.map(batch => batch.reruns.sum(key => @weight(key)))
  var loads = List.filled(worker_count, 0), owners = List.filled(batches.size, 0)
  while left.max() is some(heaviest) and heaviest > 0 {
    at = left.find(heaviest) else panic("it's one of them")
    owners[at] =
      loads.find_where(load => loads.all(other => load <= other)) else panic("one is least")
    loads[owners[at]] += heaviest
    left[at] = 0
  }

  var lines = List<Text>()
  for worker in 0..worker_count {
    for at, batch in batches {
      if owners[at] == worker { lines += batch.labels.map(label => "{worker + 1}: {label}") }
    }
  }

  lines
}

type FewWorkers = Int where 1 <= it <= 3

fn World.merge(self, worker_count: FewWorkers = 1) -> (Run, Plan) {
  reports = List.filled_by(@files.size, at => @files[at].read("{at}.xml"))
  baseline = [@good.read("good.xml")]
  rules = Rules { removed: Set.of(@removed.map(key => key.label())) }
  run = run_from(reports, rules, baseline, ["firefox"])
  (run, plans.plan(run, reports, worker_count))
}

fn expect_as_modeled(world: World, worker_count: FewWorkers) {
  (run, plan) = world.merge(worker_count)
  tests = Group.all.flat_map(group => world.tests(group))
  expect run.sorted_tests().map(test => (test.id.label(), test.status))
    == tests.map(key => (key.label(), world.status(key, world.files)))

  expect plan.retry.map(each => "{each.worker}: {each.label()}") == world.retries(worker_count)
  stuck = tests.filter(key => {
    world.is_setup(key, world.files) and world.is_due(key) and not world.is_clearable(key.group)
  })

  expect plan.stuck.map(id => id.label()) == stuck.map(key => key.label())
  positions = List.filled_by(world.files.size, at => at)
  expect plan.discard
    == positions.filter(at => world.discards(world.files[at])).map(at => "{at}.xml")
}

fn World.files_left(self, plan: Plan) -> List<File> {
  var files = List<File>()
  for at, file in @files {
    if not plan.discard.has("{at}.xml") { files.push(file) }
  }

  files
}

// Returns the world once a plan has been followed, and every retry has passed.
fn World.after(self, plan: Plan) -> World {
  var files = @files_left(plan)
  for retry in plan.retry {
    group = Group.all.first_where(
      each => each.class == retry.class and each.suite == retry.suites.join("")
    ) else panic("there's no other class")
    keys = @ordinary(group).filter(key => retry.name is none or retry.name == key.name.spelling)
    files.push(File { tries: keys.map(key => Try { key }) })
  }

  World { ..self, files }
}

// A setup failure becomes an ordinary test if its failures are discarded and a pass or a skip is
// left. Its class's other setup failures then need its result, which only the next plan can know.
fn has_new_ordinary_test(earlier: World, later: World) -> Bool {
  Group.all.any(group => earlier.setups(group).any(key => later.ordinary(group).has(key)))
}

// A flaky test isn't due if the whole reports only skip it. It has failed in the next merge if its
// pass was discarded, and its failure was kept with another test's.
fn has_lost_pass(earlier: World, later: World) -> Bool {
  Group.all.flat_map(group => earlier.tests(group)).any(key => {
    not earlier.is_due(key)
      and passes_in(key, earlier.files)
      and not passes_in(key, later.files)
      and fails_in(key, later.files)
      and later.status(key, later.files) == :failed
  })
}

// The harm, whatever the rules are: a team does all that the plan says, and is no better off.
fn expect_plan_to_work(world: World) {
  (_, plan) = world.merge()
  if not plan.stuck.is_empty() { return }

  var earlier = copy world, later = world.after(plan)
  loop {
    (_, further) = later.merge()
    if has_lost_pass(earlier, later) {
      if not further.stuck.is_empty() { return }
    } else if not has_new_ordinary_test(earlier, later) {
      // All that's left is to discard the reports that were kept for their failures.
      kept = later.files.count(file => later.is_discardable(file))
      expect further.retry.is_empty() and further.discard.size == kept
      if kept == 0 { break }
    }

    earlier = later
    later = later.after(further)
  }

  (run, next) = later.merge()
  expect run.verdict != :failed
    and next == Plan { verdict: run.verdict, retry: [], stuck: [], discard: [] }

  // Discarding a report loses none of its tests.
  labels = run.tests.keys().map(id => id.label())
  expect Group.all.all(group => world.ordinary(group).all(key => labels.has(key.label())))
}

type Rounds = List<File> where it.size <= 3

// Another harm: the team follows plan after plan, and a test that never passes is forgotten. Each
// round's retry may list anything, and may be cut.
test "an ordinary test that failed fails every round of retries until it passes" (
  first: World,
  retries: Rounds,
) {
  var world = copy first, seen = copy first.files
  for retry in retries + [File { tries: [], is_cut: true }] {
    world.files = world.files_left(world.merge().1) + [retry]
    seen.push(retry)
    keys = seen.flat_map(file => file.tries.map(each => each.key))
    if keys.any(
      key => not key.name.is_of_setup and fails_in(key, seen) and not passes_in(key, seen)
    ) {
      expect world.merge().0.verdict == :failed
    }
  }
}

// Rule 8 of NOTES.md.
fn expect_to_read_back(world: World) {
  (run, _) = world.merge()
  written = [Report.read("merged.xml", merged.xml(run))]
  again = run_from(written)
  expect summary.text(again).lines().last() == summary.text(run).lines().last()

  reports = world.files.map(file => file.read("a.xml"))
  later = run_from(reports, Rules {}, written, ["firefox"])
  expect later.tests.size == run.tests.size and later.tests.all((id, _) => later.last_good.has(id))
}

test "any run is merged and planned as the model says, and its plan works" (
  world: World,
  worker_count: FewWorkers,
) {
  expect_as_modeled(world, worker_count)
  expect_plan_to_work(world)
  expect_to_read_back(world)
}

fn in_cart(name: Name, result: Result?) -> List<Try> {
  if result is some(given) { [Try { key: Key { group: :cart, name }, result: given }] } else { [] }
}

// Drawn runs seldom come near to clearing a setup failure.
test "so is every retry of a class whose setup failed" {
  results: List<Result?> = [none, :pass, :failure, :skip, :flaky]
  first = File { tries: in_cart(:method, :failure), is_cut: each(false, true) }
  good = File {
    tries: in_cart(:adds, :pass) + in_cart(:saves, :pass) + in_cart(:method, each(results)),
  }

  is_cut = each(false, true)
  for adds in results {
    for saves in results {
      for setup in results {
        tries = in_cart(:adds, adds) + in_cart(:saves, saves) + in_cart(:method, setup)
        world = World { files: [first, File { tries, is_cut }], good, removed: [] }
        expect_as_modeled(world, 1)
        expect_plan_to_work(world)
      }
    }
  }
}

test "a second plan works, if a discard makes one of a class's setup failures an ordinary test" {
  good = File { tries: in_cart(:adds, :pass) }
  cut = File { tries: in_cart(:method, :failure), is_cut: true }
  whole = File { tries: in_cart(:empty, :failure) + in_cart(:method, :pass) }
  retries: List<File> = each([], [good])
  world = World { files: [cut, whole] + retries, good, removed: [] }
  expect_as_modeled(world, 1)
  expect world.after(world.merge().1).merge().1.retry.map(each => each.label())
    == ["Cart (whole class)"]
  expect_plan_to_work(world)
}

test "and if a discard takes a flaky test's pass, while its failure is kept with another's" {
  name = each(Name.adds, Name.method)
  other = Try { key: Key { group: :classless, name: :adds }, result: :flaky }
  files: List<File> = [
    File { tries: in_cart(:saves, :skip) + in_cart(name, :skip) },
    File { tries: in_cart(name, :pass), is_cut: true },
    File { tries: in_cart(name, :failure) + [other], is_cut: true },
  ]

  world = World { files, good: File { tries: in_cart(:saves, :pass) }, removed: [] }
  expect_as_modeled(world, 1)
  expect world.after(world.merge().1).merge().1.retry.map(each => each.class) == ["Cart"]
  expect_plan_to_work(world)
}
