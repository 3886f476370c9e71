// Makes up reports as `node --test` writes them, and compares their merge with a slow model that's
// written from the rules for Node entries.
import ./merged
import ./runs { Rules }
import ./samples { node_case, run_of, suite }

// These names could be taken for parts of one another, or for the classname that Node gives.
table Word | spelling: Str {
  unnamed  | ""
  cart     | "Cart"
  shop     | "shop"
  dotted   | "shop.Cart"
  generic  | "test"
}

type Groups = List<Word> where it.size <= 3
type Name = works | saves

data Try { groups: Groups, name: Name }
data Shard { root: Word, host: Word, tries: List<Try> }

fn xml_of(shard: Shard) -> Text {
  var body = ""
  for each in shard.tries {
    var nested = node_case(each.name.name)
    for _, group in reverse each.groups { nested = suite(group.spelling, nested) }
    body += nested
  }

  "<testsuites name='{shard.root.spelling}' hostname='{shard.host.spelling}'>{body}</testsuites>"
}

fn title_of(each: Try) -> (Text, Text) {
  named = each.groups.filter(group => group != :unnamed).map(group => "{group.spelling}")
  (named.join(" > "), "{each.name.name}")
}

fn titles_in(shards: [Shard]) -> Set<(Text, Text)> {
  Set.of(shards.flat_map(shard => shard.tries.map(each => title_of(each))))
}

test "Node entries are one test exactly when their classes and names are the same" (
  shards: List<Shard>,
  last_good: List<Shard>,
  is_merged: Bool,
) {
  var baseline = last_good.map(shard => xml_of(shard))
  if is_merged { baseline = [merged.xml(run_of(baseline))] }

  run = run_of(shards.map(shard => xml_of(shard)), Rules {}, baseline)
  expect run.tests.keys().map(id => (id.class_name, id.name)).sorted()
    == titles_in(shards + last_good).keys().sorted()

  ran = titles_in(shards)
  for id, attempts in run.tests {
    expect attempts.is_empty() == not ran.has((id.class_name, id.name))
  }
}
