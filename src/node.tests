// Makes up reports as `node --test` writes them, and compares their merge with a slow model that's
// written from the rules for Node entries.
import ./merged
import ./runs { Rules, Run }
import ./samples { node_case, node_failure, run_of, suite }

// These names could be taken for parts of one another, or for the classname that Node gives.
table Word | spelling: Str {
  unnamed  | ""
  cart     | "Cart"
  shop     | "shop"
  dotted   | "shop.Cart"
  generic  | "test"
}

type Groups = List<Word> where it.size <= 3
type Name = works | saves

data Try { groups: Groups, name: Name }
data Shard { root: Word, host: Word, tries: List<Try> }

fn xml_of(shard: Shard) -> Text {
  var body = ""
  for each in shard.tries {
    var nested = node_case(each.name.name)
    for _, group in reverse each.groups { nested = suite(group.spelling, nested) }
    body += nested
  }

  "<testsuites name='{shard.root.spelling}' hostname='{shard.host.spelling}'>{body}</testsuites>"
}

fn title_of(each: Try) -> (Text, Text) {
  named = each.groups.filter(group => group != :unnamed).map(group => "{group.spelling}")
  (named.join(" > "), "{each.name.name}")
}

fn titles_in(shards: [Shard]) -> Set<(Text, Text)> {
  Set.of(shards.flat_map(shard => shard.tries.map(each => title_of(each))))
}

test "Node entries are one test exactly when their classes and names are the same" (
  shards: List<Shard>,
  last_good: List<Shard>,
  is_merged: Bool,
) {
  var baseline = last_good.map(shard => xml_of(shard))
  if is_merged { baseline = [merged.xml(run_of(baseline))] }

  run = run_of(shards.map(shard => xml_of(shard)), Rules {}, baseline)
  expect run.tests.keys().map(id => (id.class_name, id.name)).sorted()
    == titles_in(shards + last_good).keys().sorted()

  ran = titles_in(shards)
  for id, attempts in run.tests {
    expect attempts.is_empty() == not ran.has((id.class_name, id.name))
  }
}

fn labels(run: Run) -> List<Text> {
  run.sorted_tests().map(test => "{test.id.label()}: {test.status.name}")
}

test "two hosts or two <testsuites> in one report are two Node tests" {
  wrapper = each("testsuite hostname", "testsuites name")
  (tag, _) = wrapper.cut(' ')
  first = "<{wrapper}='a'>{suite("Cart", node_case("works", node_failure))}</{tag}>"
  second = "<{wrapper}='b'>{suite("Cart", node_case("works"))}</{tag}>"
  expect labels(run_of(["<testsuites>{first}{second}</testsuites>"]))
    == ["a > Cart > works: failed", "b > Cart > works: passed"]
}

test "a dot in a Node test's class doesn't make a package of what's before it" {
  short = "<testsuites name='shop'>{suite("Cart", node_case("works", node_failure))}</testsuites>"
  dotted = suite("shop.Cart", node_case("works"))
  expect labels(run_of([short, dotted])) == ["Cart > works: failed", "shop.Cart > works: passed"]
  expect labels(run_of([dotted], baseline: [each("{short}", merged.xml(run_of([short])))]))
    == ["Cart > works: never_ran", "shop.Cart > works: passed"]
}
