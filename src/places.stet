// Works out where a report lists a test: its class, and the suites around that.
import ./junit { Case, Document }
import ./marks
import ./meaning { host_around, is_node_entry, names_around }
import ./node

// `suites` are the names around the class, from the outermost in.
pub data Place {
  suites: List<Text>,
  class_name: Text,
  is_class_exact: Bool = false,  // If so, it's never taken for another spelling of some class.
}

// The innermost suite isn't around a class of the same name, and stands in for one that isn't
// given.
pub fn of_case(document: Document, case: Case) -> Place {
  spec host = host_around(document, case.suite)
  spec around = names_around(document, case.suite, :all)
  claim result.is_class_exact == (is_node_entry(case) or case.exact == "true")
  claim if is_node_entry(case) {
    result.class_name == names_around(document, case.suite, :testsuite).join(" > ")
      and result.suites == host + names_around(document, case.suite, :testsuites)
  } else if around.last() is some(innermost)
      and (innermost == case.class_name or (case.exact != "true" and case.class_name.is_empty())) {
    result.class_name == innermost and result.suites == host + around[..around.size - 1]
  } else {
    result.class_name == case.class_name and result.suites == host + around
  }

  if node.is_node(case) { return of_node_test(document, case.suite) }

  is_class_exact = marks.says_exact(case)
  if case.class_name.is_empty() and not is_class_exact { return of_suite(document, case.suite) }

  var nesting = nesting_of(document, case.suite)
  if nesting.names.last() == case.class_name { _ = nesting.names.pop() }
  Place { suites: nesting.into_suites(), class_name: case.class_name, is_class_exact }
}

// A Node test's class is made of every <testsuite> around it.
fn of_node_test(document: Document, suite: Size) -> Place {
  nesting = nesting_of(document, suite, is_of_node: true)
  class_name = nesting.node_groups.join(" > ")
  Place { suites: nesting.into_suites(), class_name, is_class_exact: true }
}

// The place whose class is the suite itself, or else the nearest around it that has a name.
pub fn of_suite(document: Document, suite: Size) -> Place {
  spec host = host_around(document, suite)
  spec around = names_around(document, suite, :all)
  claim not result.is_class_exact
  claim if around.last() is some(innermost) {
    result.class_name == innermost and result.suites == host + around[..around.size - 1]
  } else {
    result.class_name == "" and result.suites == host
  }

  var nesting = nesting_of(document, suite)
  class_name = nesting.names.pop() else ""
  Place { suites: nesting.into_suites(), class_name }
}

// Returns each test's host, and the name of every suite around it, even one that became its class.
pub fn surroundings_of(document: Document) -> List<Text> {
  claim every name: Text { result.has(name) == meaning.surrounds_a_test(document, name) }

  with_cases = Set.of(document.cases.map(case => case.suite))
  var names = Set<Text>()
  for index, suite in document.suites {
    invariant every name: Text {
      names.has(name) == any at in 0..index { meaning.has_test_in(document, at, name) }
    }

    if with_cases.has(index) or not suite.children.is_empty() {
      names.extend(nesting_of(document, index).into_suites())
    }
  }

  names.keys()
}

// The innermost hostname around a test, and the names of its suites from the outermost in. For a
// Node test, those of each <testsuite> are in `node_groups` and not in `names`.
data Nesting { host: Text, names: List<Text>, node_groups: List<Text> }

// It's all found in one walk up the suites, which may be thousands deep.
fn nesting_of(document: Document, suite: Size, is_of_node: Bool = false) -> Nesting {
  spec hosts = host_around(document, suite)
  claim hosts == if result.host.is_empty() { [] } else { [result.host] }
  claim if is_of_node {
    result.node_groups == names_around(document, suite, :testsuite)
      and result.names == names_around(document, suite, :testsuites)
  } else {
    result.names == names_around(document, suite, :all)
  }

  var names = List<Text>(), node_groups = List<Text>(), host = "", next: Size? = suite
  while next is some(index) {
    invariant hosts == if host.is_empty() { host_around(document, next) } else { [host] }
    invariant if is_of_node {
      names_around(document, suite, :testsuite)
          == names_around(document, next, :testsuite) + node_groups.reversed()
        and names_around(document, suite, :testsuites)
          == names_around(document, next, :testsuites) + names.reversed()
    } else {
      names_around(document, suite, :all) == names_around(document, next, :all) + names.reversed()
    }

    enclosing = document.suites[index]
    if not enclosing.name.is_empty() {
      edit list = if is_of_node and enclosing.tag == "testsuite" { node_groups } else { names }
      list.push(enclosing.name)
    }

    if host.is_empty() { host = enclosing.hostname }
    next = enclosing.parent
  }

  names.reverse()
  node_groups.reverse()
  Nesting { host, names, node_groups }
}

// A hostname counts as an outermost suite, since Playwright puts the browser there and nowhere
// else.
fn Nesting.into_suites(take self) -> List<Text> {
  if not @host.is_empty() { @names.insert(0, @host) }
  @names
}
