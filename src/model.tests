// Makes up a run whose true results are known, writes it as XML in several nestings, and compares
// the merged report with a slow model that's written from the spec.
import ./junit { Document, Junit }
import ./merged
import ./runs { Rules, Verdict }
import ./samples { run_of }

type Class = cart | orders
type Name = adds | removes

table Result | children: Str {
  pass       | ""
  failure    | "<failure message='wrong'/>"
  error      | "<error/>"
  skip       | "<skipped/>"
}

data Try { class: Class, name: Name, result: Result }

type Nesting = flat | in_shard | class_as_suite | packages_as_suites

data Worker { nesting: Nesting, tries: List<Try> }

fn xml_of(worker: Worker) -> Text {
  var body = ""
  for each in worker.tries {
    class = each.class.name
    rest = "name='{each.name.name}'>{each.result.children}</testcase>"
    body += match worker.nesting {
      :flat => "<testcase classname='shop.{class}' {rest}"
      :in_shard => "<testsuite name='shard'><testcase classname='shop.{class}' {rest}</testsuite>"
      :class_as_suite => "<testsuite name='shop.{class}'><testcase {rest}</testsuite>"
      :packages_as_suites =>
        "<testsuite name='shop'><testsuite name='{class}'><testcase {rest}</testsuite></testsuite>"
    }
  }

  "<testsuites name='{worker.nesting.name}' tests='{worker.tries.size}'>{body}</testsuites>"
}

// Returns none for a test that's in neither run.
fn modeled_status(results: [Result], is_expected: Bool) -> Text? {
  has_failed = results.has(:failure) or results.has(:error)
  if has_failed and results.has(:pass) { return "flaky" }
  if has_failed { return "failed" }
  if results.has(:pass) { return "passed" }
  if results.has(:skip) { return "skipped" }
  if is_expected { "never ran" } else { none }
}

fn modeled_verdict(statuses: [Text], is_cut: Bool) -> Verdict {
  if statuses.has("failed") { return :failed }
  if is_cut or statuses.has("never ran") { return :incomplete }
  if statuses.has("passed") or statuses.has("flaky") { :passed } else { :incomplete }
}

// Each test in a merged report, as a viewer would see it.
fn written_tests(document: Document) -> List<Text> {
  document.cases.filter(case => case.class_name != "(damaged reports)").map(case => {
    status = match case.children.first() {
      none => "passed"
      some(child) if child.kind == "merge-reports.NeverRan" => "never ran"
      some(child) if child.tag.starts_with("flaky") => "flaky"
      some(child) if child.tag == "skipped" => "skipped"
      else => "failed"
    }

    "{case.class_name.trim_prefix("shop.")} {case.name} {status}"
  })
}

fn expect_true_totals(document: Document) {
  for index, suite in document.suites {
    beneath = document.cases.filter(case => index == 0 or case.suite == index)
    tags = beneath.flat_map(case => case.children.map(child => child.tag))
    expect suite.tests == "{beneath.size}"
    expect suite.failures == "{tags.count(tag => tag == "failure")}"
    expect suite.errors == "{tags.count(tag => tag == "error")}"
  }
}

test "the merged report agrees with the model" (
  workers: List<Worker>,
  last_good: Worker?,
  is_cut: Bool,
) {
  var files = workers.map(worker => xml_of(worker))
  if is_cut { files.push("<testsuites><testcase classname='shop.cart' na") }

  // The baseline is an earlier merged report, as it would be in use.
  var baseline = List<Text>()
  if last_good is some(worker) { baseline.push(merged.xml(run_of([xml_of(worker)]))) }

  var statuses = List<Text>(), expected = List<Text>()
  for class in Class.all {
    for name in Name.all {
      tries = workers
        .flat_map(worker => worker.tries)
        .filter(each => each.class == class and each.name == name)
      is_expected = last_good is some(worker)
        and worker.tries.any(each => each.class == class and each.name == name)
      status = modeled_status(tries.map(each => each.result), is_expected) else continue
      statuses.push(status)
      expected.push("{class.name} {name.name} {status}")
    }
  }

  run = run_of(files, Rules {}, baseline)
  document = Junit.parse(merged.xml(run))
  expect written_tests(document).sorted() == expected
  expect run.verdict == modeled_verdict(statuses, is_cut)
  expect_true_totals(document)
}
