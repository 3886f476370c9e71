// Works out where a report lists a test: its class, and the suites around that.
import ./junit { Case, Document }
import ./marks
import ./meaning { Tags, host_around, is_node_entry, names_around }
import ./node

// `suites` are the names around the class, from the outermost in.
pub data Place {
  suites: List<Text>,
  class_name: Text,
  is_class_exact: Bool = false,  // If so, it's never taken for another spelling of some class.
}

// The innermost suite isn't around a class of the same name, and stands in for one that isn't
// given.
pub fn of_case(document: Document, case: Case) -> Place {
  spec host = host_around(document, case.suite)
  spec around = names_around(document, case.suite, :all)
  claim result.is_class_exact == (is_node_entry(case) or case.exact == "true")
  claim if is_node_entry(case) {
    result.class_name == names_around(document, case.suite, :testsuite).join(" > ")
      and result.suites == host + names_around(document, case.suite, :testsuites)
  } else if around.last() is some(innermost)
      and (innermost == case.class_name or (case.exact != "true" and case.class_name.is_empty())) {
    result.class_name == innermost and result.suites == host + around[..around.size - 1]
  } else {
    result.class_name == case.class_name and result.suites == host + around
  }

  if node.is_node(case) { return of_node_test(document, case.suite) }

  is_class_exact = marks.says_exact(case)
  if case.class_name.is_empty() and not is_class_exact { return of_suite(document, case.suite) }

  var names = suite_names(document, case.suite, :either)
  if names.last() == case.class_name { _ = names.pop() }
  Place {
    suites: on_host(document, case.suite, names),
    class_name: case.class_name,
    is_class_exact,
  }
}

// A Node test's class is made of every <testsuite> around it.
fn of_node_test(document: Document, suite: Size) -> Place {
  Place {
    suites: on_host(document, suite, suite_names(document, suite, :plural)),
    class_name: suite_names(document, suite, :singular).join(" > "),
    is_class_exact: true,
  }
}

// The place whose class is the suite itself, or else the nearest around it that has a name.
pub fn of_suite(document: Document, suite: Size) -> Place {
  spec host = host_around(document, suite)
  spec around = names_around(document, suite, :all)
  claim not result.is_class_exact
  claim if around.last() is some(innermost) {
    result.class_name == innermost and result.suites == host + around[..around.size - 1]
  } else {
    result.class_name == "" and result.suites == host
  }

  var names = suite_names(document, suite, :either)
  class_name = names.pop() else ""
  Place { suites: on_host(document, suite, names), class_name }
}

// Returns each test's host, and the name of every suite around it, even one that became its class.
pub fn surroundings_of(document: Document) -> List<Text> {
  claim every name: Text { result.has(name) == meaning.surrounds_a_test(document, name) }

  with_cases = Set.of(document.cases.map(case => case.suite))
  var names = Set<Text>()
  for index, suite in document.suites {
    invariant every name: Text {
      names.has(name) == any at in 0..index { meaning.has_test_in(document, at, name) }
    }

    if with_cases.has(index) or not suite.children.is_empty() {
      names.extend(on_host(document, index, suite_names(document, index, :either)))
    }
  }

  names.keys()
}

// Which suites to name: those with either tag, only <testsuite> or only <testsuites>.
type Tag = either | singular | plural

// Returns the names of a suite and of those around it, from the outermost in.
fn suite_names(document: Document, suite: Size, tag: Tag) -> List<Text> {
  spec tags = match tag {
    :either => Tags.all
    :singular => Tags.testsuite
    :plural => Tags.testsuites
  }

  claim result == names_around(document, suite, tags)

  var names = List<Text>(), next: Size? = suite
  while next is some(index) {
    invariant names_around(document, suite, tags)
      == names_around(document, next, tags) + names.reversed()

    enclosing = document.suites[index]
    is_wanted = tag == :either or (tag == :singular) == (enclosing.tag == "testsuite")
    if is_wanted and not enclosing.name.is_empty() { names.push(enclosing.name) }
    next = enclosing.parent
  }

  names.reverse()
  names
}

// The innermost hostname counts as an outermost suite, since Playwright puts the browser there and
// nowhere else.
fn on_host(document: Document, suite: Size, take names: List<Text>) -> List<Text> {
  claim result == host_around(document, suite) + old names

  var next: Size? = suite
  while next is some(index) {
    invariant host_around(document, suite) == host_around(document, next)

    enclosing = document.suites[index]
    if not enclosing.hostname.is_empty() {
      names.insert(0, enclosing.hostname)
      return names
    }

    next = enclosing.parent
  }

  names
}
