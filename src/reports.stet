// Turns a parsed file into the tests that it lists, and decides whether the file is whole.
part reports_terms

import ./attempts { Attempt, ever_failed, ever_passed, status_of }
import ./damage { first_reason }
import ./junit { Case, Document, Junit }
import ./marks
import ./meaning { host_around, is_node_entry, names_around, records_failure, records_pass }
import ./node { is_node, node_classname }
import ./outcomes { attempts_of, failure_of, is_test }

// A report with `damage` may be missing results, though the entries that it has are good.
pub data Report {
  name: Text,
  entries: List<Entry> = [],
  damage: Text? = none,
  listed_damage: List<Damage> = [],  // A merged report lists those that were damaged in its run.
  surroundings: List<Text> = [],     // Each test's host, and the name of every suite around it.
  is_other_xml: Bool = false,        // It has no suite or test, and so may be no report at all.
}

pub data Damage { report: Text, reason: Text }

// Its own damage, and then any that it lists.
pub fn Report.all_damage(self) -> List<Damage> {
  reason = @damage else return @listed_damage
  [Damage { report: @name, reason }] + @listed_damage
}

pub fn Report.is_whole(self) -> Bool { @damage is none and @listed_damage.is_empty() }

// One listing of a test. `suites` are the names around its class, from the outermost in.
pub data Entry {
  suites: List<Text>,
  class_name: Text,
  name: Text,
  attempts: List<Attempt>,
  is_class_exact: Bool = false,  // If so, it's never taken for another spelling of some class.
  origin: List<Text> = [],       // What a merged report says was around its class, if that's more.
}

// How a <testcase> gives its class. A merged report can mark its classname as exact.
type ClassForm = ordinary | node | exact

fn form_of(case: Case) -> ClassForm {
  if marks.says_exact(case) { return :exact }
  if case.class_name == node_classname { :node } else { :ordinary }
}

pub fn Report.read(name: Str, xml: [u8]) -> Report {
  // Whenever Go couldn't read a file to its end, the report is damaged.
  claim any Junit.parse(_) returned document {
    document.syntax_error is none or result.damage is not none
  }

  // So is one that lists fewer tests than it declares. A suite's own failure counts as one more.
  claim any Junit.parse(_) returned document {
    result.damage is not none
      or meaning.has_suite_failure(document)
      or every index in 0..document.suites.size { not meaning.lacks_cases(document, index) }
  }

  // And so is one with a pass that doesn't say whose it is.
  claim any Junit.parse(_) returned document {
    result.damage is not none
      or every case in document.cases { case.has_name or not records_pass(case) }
  }

  // No entry is lost, misplaced or given another outcome.
  claim any Junit.parse(parsed) returned document {
    parsed == xml and meaning.are_entries_of(result.entries, meaning.only_tests(document))
  }

  // Nor is any damaged report that it lists.
  claim any Junit.parse(_) returned document {
    result.listed_damage.size == document.cases.count(case => meaning.is_damage_mark(case))
  }

  claim any Junit.parse(_) returned document {
    every word: Text {
      result.surroundings.has(word) == meaning.surrounds_a_test(meaning.only_tests(document), word)
    }
  }

  // It's other XML only if Go says so, and then it lists nothing.
  claim any Junit.parse(_) returned document { result.is_other_xml == document.is_other_xml }
  claim if result.is_other_xml {
    result.entries.is_empty() and result.listed_damage.is_empty()
  }

  var document = Junit.parse(xml)
  damage = first_reason(document)
  listed_damage = marks.listed_damage(document)

  keep_only_tests(edit document)
  entries = entries_of(document, name)
  surroundings = surroundings_of(document)
  Report { name, entries, damage, listed_damage, surroundings, is_other_xml: document.is_other_xml }
}

fn keep_only_tests(edit document: Document) {
  claim document == meaning.only_tests(old document)

  document.cases.retain(is_test)
}

// An entry's own `suites` won't do, since they leave out any that became its class.
fn surroundings_of(document: Document) -> List<Text> {
  claim every name: Text { result.has(name) == meaning.surrounds_a_test(document, name) }

  with_cases = Set.of(document.cases.map(case => case.suite))
  var names = Set<Text>()
  for index, suite in document.suites {
    invariant every name: Text {
      names.has(name) == any at in 0..index { meaning.has_test_in(document, at, name) }
    }

    if with_cases.has(index) or not suite.children.is_empty() {
      (suites, _) = place_of(document, index, "", :exact)
      names.extend(suites)
    }
  }

  names.keys()
}

fn entries_of(document: Document, report: Str) -> List<Entry> {
  claim meaning.are_entries_of(result, document)

  var entries = List<Entry>()
  for case in document.cases {
    invariant every index, entry in entries {
      meaning.is_placed_as(entry, document.cases[index], document)
        and entry.attempts.is_empty() == meaning.is_placeholder(document.cases[index])
        and ever_failed(entry.attempts) == records_failure(document.cases[index])
        and ever_passed(entry.attempts) == records_pass(document.cases[index])
    }

    form = form_of(case)
    (suites, class_name) = place_of(document, case.suite, case.class_name, form)
    entries.push(Entry {
      suites,
      class_name,
      name: case.name,
      attempts: attempts_of(case, report),
      is_class_exact: form != :ordinary,
      origin: marks.parse_origin(case.listed_in, suites),
    })
  }

  discount_namesakes(edit entries, document.cases)
  prove every at, case in document.cases { meaning.is_entry_for(entries[at], case, document) }

  // A suite whose setup crashed may have no test to pin the failure on.
  for index, suite in document.suites {
    invariant entries.size
      == document.cases.size + document.suites[..index].count(each => not each.children.is_empty())
    invariant every at in document.cases.size..entries.size {
      entries[at].name == "(the suite itself)"
        and ever_failed(entries[at].attempts)
        and not ever_passed(entries[at].attempts)
    }

    if suite.children.is_empty() { continue }
    (suites, class_name) = place_of(document, index, "", :ordinary)
    attempts = suite.children.map(child => Attempt { outcome: :failed(failure_of(child)), report })
    entries.push(Entry { suites, class_name, name: "(the suite itself)", attempts })
  }

  entries
}

// Node's runner never lists a rerun in the same report, so a pass beside a failure is a namesake's.
// It becomes a skip, which cancels nothing but still adds its time. There's an entry for each case.
fn discount_namesakes(edit entries: [Entry], cases: [Case]) {
  proved require entries.size == cases.size
  spec given = old entries
  claim every index, entry in entries {
    is_discounted(
      entry,
      given[index],
      is_node_entry(cases[index]) and is_beside_failure(entry, given, cases),
    )
  }

  var failed = Set<(List<Text>, Text, Text)>()
  for index, entry in entries {
    invariant every key: (List<Text>, Text, Text) {
      failed.has(key) == any at in 0..index {
        is_node_failure(entries[at], cases[at])
          and key.0 == entries[at].suites
          and key.1 == entries[at].class_name
          and key.2 == entries[at].name
      }
    }

    if is_node(cases[index]) and status_of(entry.attempts) == :failed {
      failed.add((entry.suites, entry.class_name, entry.name))
    }
  }

  for index, edit entry in entries {
    invariant every at in 0..index {
      is_discounted(
        entries[at],
        given[at],
        is_node_entry(cases[at]) and is_beside_failure(given[at], given, cases),
      )
    }

    invariant every at in index..entries.size { entries[at] == given[at] }

    if is_node(cases[index]) and failed.has((entry.suites, entry.class_name, entry.name)) {
      discount_passes(edit entry.attempts)
    }
  }
}

fn discount_passes(edit attempts: [Attempt]) {
  claim not ever_passed(attempts) and ever_failed(attempts) == ever_failed(old attempts)

  for edit attempt in attempts {
    if attempt.outcome is :passed { attempt.outcome = :skipped("") }
  }
}

// Returns the suites around a test's class, and that class. A Node test's class is made of every
// <testsuite> around it. The innermost suite stands in for an ordinary class that isn't given. A
// hostname counts as an outermost suite, since Playwright puts the browser there and nowhere else.
fn place_of(
  document: Document,
  suite: Size,
  given_class: Str,
  form: ClassForm,
) -> (List<Text>, Text) {
  spec host = host_around(document, suite)
  spec around = names_around(document, suite, :all)
  claim if form == :node {
    result.1 == names_around(document, suite, :testsuite).join(" > ")
      and result.0 == host + names_around(document, suite, :testsuites)
  } else if around.last() is some(innermost)
      and (innermost == given_class or (form == :ordinary and given_class.is_empty())) {
    result.1 == innermost and result.0 == host + around[..around.size - 1]
  } else {
    result.1 == given_class and result.0 == host + around
  }

  var names = List<Text>(), node_groups = List<Text>(), hostname = "", next: Size? = suite
  while next is some(index) {
    invariant host == if hostname.is_empty() { host_around(document, next) } else { [hostname] }
    invariant if form == :node {
      names_around(document, suite, :testsuite)
          == names_around(document, next, :testsuite) + node_groups.reversed()
        and names_around(document, suite, :testsuites)
          == names_around(document, next, :testsuites) + names.reversed()
    } else {
      around == names_around(document, next, :all) + names.reversed()
    }

    enclosing = document.suites[index]
    if not enclosing.name.is_empty() {
      edit list = if form == :node and enclosing.tag == "testsuite" { node_groups } else { names }
      list.push(enclosing.name)
    }

    if hostname.is_empty() { hostname = enclosing.hostname }
    next = enclosing.parent
  }

  names.reverse()
  class_name: Text = if form == :node {
    node_groups.reversed().join(" > ")
  } else if (form == :ordinary and given_class.is_empty()) or names.last() == given_class {
    names.pop() else ""
  } else {
    given_class
  }

  if not hostname.is_empty() { names.insert(0, hostname) }
  (names, class_name)
}
