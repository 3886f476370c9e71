import ./merged
import ./runs { Rules }
import ./samples { cart, failing, passing, reports_of, run_of, skipping, suite }

// Plans for files named 1.xml, 2.xml and so on.
fn plan_of(
  files: [Text],
  baseline: [Text] = [],
  rules: Rules = Rules {},
  count: Worker = 1,
) -> Plan {
  plan(run_of(files, rules, baseline), reports_of(files), count)
}

fn Plan.labels(self) -> List<Text> { @retry.map(each => each.label()) }

fn cut(xml: Str) -> Text { xml.trim_suffix("</testsuite>") }

fn good() -> List<Text> { [cart(passing("a") + passing("b") + passing("c"))] }

test "tests that failed or never ran are retried singly, if their class has others" {
  result = plan_of([cart(failing("c") + each(passing("b"), skipping("b")))], good())
  expect result.labels() == ["Cart > a", "Cart > c"]
}

test "a class is retried whole if all of its ordinary tests are due" {
  expect plan_of([cart(failing("b"))], good()).labels() == ["Cart (whole class)"]
}

test "tests with no class are always retried singly" {
  expect plan_of([suite("", failing("a") + failing("classMethod"))]).labels()
    == ["a", "classMethod"]
}

test "a flaky test isn't retried, even if it fails the run" {
  expect plan_of([cart(failing("a") + passing("a"))], [], Rules { fails_on_flaky: true })
    == Plan { verdict: :failed, retry: [], stuck: [], discard: [] }
}

test "a setup failure has its class retried whole until it's cleared" {
  first = cart(passing("a") + passing("b") + passing("c") + failing("executionError"))
  result = plan_of([first], good())
  expect result.labels() == ["Cart (whole class)"] and result.stuck.is_empty()
  expect plan_of([first] + good(), good()).retry.is_empty()
}

test "a setup failure that isn't clearable is stuck, and its class's tests are planned as usual" {
  (others, labels): (Text, List<Text>) = each(
    ("", []),
    (failing("a"), ["Cart (whole class)"]),
    (failing("a") + passing("b"), ["Cart > a"]),
  )

  result = plan_of([cart(failing("classMethod") + others)])
  expect result.stuck.map(id => id.label()) == ["Cart > classMethod"] and result.labels() == labels
}

test "reports that aren't whole are discarded only if the baseline has a test" {
  files = [merged.xml(run_of(["", ""])), cart(passing("a")), cut(cart(passing("b")))]
  expect plan_of(files, [each(good()[0], cut(good()[0]), cart(failing("classMethod")))]).discard
    == ["1.xml", "3.xml"]
  for baseline in [List<Text>(), [cart("")], [""]] {
    result = plan_of(files, baseline)
    expect result.discard.is_empty() and result.retry.is_empty()
  }
}

test "a test is due if it has a result, or a pass, only in a discardable report" {
  whole = cart(failing("a") + passing("c"))
  lost = cut(cart(passing("a") + skipping("b") + failing("c") + passing("new")))
  expect plan_of([whole, lost], good()).labels() == ["Cart > a", "Cart > b", "Cart > new"]
}

test "a test that's called failed is due, though it would only be skipped" {
  whole = cart(skipping("a") + passing("b") + passing("c"))
  expect plan_of([whole, cut(cart(failing("a")))], good()).labels() == ["Cart > a"]
}

fn timed(name: Str, time: Str, children: Str = "<failure/>") -> Text {
  "<testcase name='{name}' time='{time}'>{children}</testcase>"
}

// The retries of a report's suites, shared between two workers.
fn shares(suites: [Text], baseline: [Text] = []) -> List<Text> {
  result = plan_of([suite("", suites.join(""))], baseline, count: 2)
  result.retry.map(each => "{each.worker}: {each.label()}")
}

test "a class's retries stay together, and weigh only what they rerun" {
  singles = cart(timed("a", "1") + timed("b", "1") + timed("c", "60", ""))
  expect shares([singles, timed("x", "3"), timed("y", "1.5")])
    == ["1: x", "2: y", "2: Cart > a", "2: Cart > b"]
}

test "a whole class weighs all of its ordinary tests, but not its setup failure" {
  whole = cart(timed("a", "2", "") + timed("classMethod", "60"))
  expect shares([whole, timed("x", "3"), timed("y", "1.5")], [cart(timed("a", "2", ""))])
    == ["1: x", "2: y", "2: Cart (whole class)"]
}

test "a test weighs its time in the baseline, or else all of its time in this run" {
  tests = [timed("x", "60"), timed("y", "2"), timed("y", "2"), timed("z", "3")]
  expect shares(tests, [suite("", timed("x", "", ""))]) == ["1: y", "2: x", "2: z"]
}

test "a time is rounded as in the merged report, and is at least 1 ms" {
  expect shares([timed("x", "0"), timed("y", "0.0014"), timed("z", "0.0015")])
    == ["1: z", "2: x", "2: y"]
  expect shares([timed("x", "0"), timed("y", "0.0014"), timed("z", "0")])
    == ["1: x", "1: z", "2: y"]
}

test "weights add up past the longest Duration" {
  long = "1000000000000"
  expect shares([cart(timed("a", long) + timed("b", long)), timed("x", long)])
    == ["1: Cart (whole class)", "2: x"]
}
