// A merged report, used as the baseline for the same reports, shows no test as new and none as
// never run.
import ./merged
import ./runs { Rules }
import ./samples { node_case, passing, run_of, suite }

fn expect_no_change(files: [Text], separate: [Text] = []) {
  first = run_of(files, separate: separate)
  second = run_of(files, Rules {}, [merged.xml(first)], separate)
  expect second.last_good.keys().sorted() == second.tests.keys().sorted()
  expect second.tests == first.tests
}

// One report that lists the same body on two hosts.
fn on_two_hosts(body: Str) -> Text {
  on_host = ["shop", "web"].map(host => "<testsuites hostname='{host}'>{body}</testsuites>")
  "<testsuites>{on_host.join("")}</testsuites>"
}

test "a test with no class matches itself" {
  expect_no_change([on_two_hosts(each(node_case("works"), passing("works")))])
}

test "a test whose class is Node's classname matches itself" {
  expect_no_change([on_two_hosts(suite("test", each(node_case("works"), passing("works"))))])
}

test "a test whose host and class spell another class matches itself" {
  case = each(node_case("works"), passing("works"))
  cart = "<testsuites name='all'>{suite("Cart", case)}</testsuites>"
  expect_no_change([on_two_hosts(cart), suite("shop.Cart", case)])
}
