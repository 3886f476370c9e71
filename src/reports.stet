// Turns a parsed file into a report, with an entry for each test that it lists. The entries' places
// come from places.stet, their attempts from outcomes.stet, and any damage from damage.stet.
part reports_terms

import ./attempts { Attempt, ever_failed, ever_passed, status_of }
import ./damage { first_reason }
import ./junit { Case, Document, Junit }
import ./marks
import ./meaning { is_node_entry, records_failure, records_pass }
import ./node { is_node }
import ./outcomes { attempts_of, failure_of, is_test }
import ./places { Place }

// A report with `damage` may be missing results, though the entries that it has are good.
pub data Report {
  name: Text,
  entries: List<Entry> = [],
  damage: Text? = none,
  listed_damage: List<Damage> = [],  // A merged report lists those that were damaged in its run.
  surroundings: List<Text> = [],     // Each test's host, and the name of every suite around it.
  is_other_xml: Bool = false,        // It has no suite or test, and so may be no report at all.
}

pub data Damage { report: Text, reason: Text }

// Its own damage, and then any that it lists.
pub fn Report.all_damage(self) -> List<Damage> {
  reason = @damage else return @listed_damage
  [Damage { report: @name, reason }] + @listed_damage
}

pub fn Report.is_whole(self) -> Bool { @damage is none and @listed_damage.is_empty() }

// One listing of a test.
pub data Entry {
  place: Place,
  name: Text,
  attempts: List<Attempt>,
  origin: List<Text> = [],  // What a merged report says was around its class, if that's more.
}

// Where it was first listed, if it has an origin.
pub fn Entry.original_place(self) -> Place { Place { ..@place, suites: @origin } }

// The name of the entry for a failure that's in a suite, but in none of its tests.
pub const suite_failure_name = "(the suite itself)"

pub fn Report.read(name: Str, xml: [u8]) -> Report {
  // Whenever Go couldn't read a file to its end, the report is damaged.
  claim any Junit.parse(_) returned document {
    document.syntax_error is none or result.damage is not none
  }

  // So is one that lists fewer tests than it declares. A suite's own failure counts as one more.
  claim any Junit.parse(_) returned document {
    result.damage is not none
      or meaning.has_suite_failure(document)
      or every index in 0..document.suites.size { not meaning.lacks_cases(document, index) }
  }

  // And so is one with a pass that doesn't say whose it is.
  claim any Junit.parse(_) returned document {
    result.damage is not none
      or every case in document.cases { case.has_name or not records_pass(case) }
  }

  // No entry is lost, misplaced or given another outcome.
  claim any Junit.parse(parsed) returned document {
    parsed == xml and meaning.are_entries_of(result.entries, meaning.only_tests(document))
  }

  // Nor is any damaged report that it lists.
  claim any Junit.parse(_) returned document {
    result.listed_damage.size == document.cases.count(case => meaning.is_damage_mark(case))
  }

  claim any Junit.parse(_) returned document {
    every word: Text {
      result.surroundings.has(word) == meaning.surrounds_a_test(meaning.only_tests(document), word)
    }
  }

  // It's other XML only if Go says so, and then it lists nothing.
  claim any Junit.parse(_) returned document { result.is_other_xml == document.is_other_xml }
  claim if result.is_other_xml {
    result.entries.is_empty() and result.listed_damage.is_empty()
  }

  var document = Junit.parse(xml)
  damage = first_reason(document)
  listed_damage = marks.listed_damage(document)

  keep_only_tests(edit document)
  entries = entries_of(document, name)
  surroundings = places.surroundings_of(document)
  Report { name, entries, damage, listed_damage, surroundings, is_other_xml: document.is_other_xml }
}

fn keep_only_tests(edit document: Document) {
  claim document == meaning.only_tests(old document)

  document.cases.retain(is_test)
}

fn entries_of(document: Document, report: Str) -> List<Entry> {
  claim meaning.are_entries_of(result, document)

  var entries = List<Entry>()
  for case in document.cases {
    invariant every index, entry in entries {
      meaning.is_placed_as(entry, document.cases[index], document)
        and entry.attempts.is_empty() == meaning.is_placeholder(document.cases[index])
        and ever_failed(entry.attempts) == records_failure(document.cases[index])
        and ever_passed(entry.attempts) == records_pass(document.cases[index])
    }

    place = places.of_case(document, case)
    origin = marks.parse_origin(case.listed_in, place.suites)
    entries.push(Entry { place, name: case.name, attempts: attempts_of(case, report), origin })
  }

  discount_namesakes(edit entries, document.cases)
  prove every at, case in document.cases { meaning.is_entry_for(entries[at], case, document) }

  // A suite whose setup crashed may have no test to pin the failure on.
  for index, suite in document.suites {
    invariant entries.size
      == document.cases.size + document.suites[..index].count(each => not each.children.is_empty())
    invariant every at in document.cases.size..entries.size {
      entries[at].name == suite_failure_name
        and ever_failed(entries[at].attempts)
        and not ever_passed(entries[at].attempts)
    }

    if suite.children.is_empty() { continue }
    place = places.of_suite(document, index)
    attempts = suite.children.map(child => Attempt { outcome: :failed(failure_of(child)), report })
    entries.push(Entry { place, name: suite_failure_name, attempts })
  }

  entries
}

// Node's runner never lists a rerun in the same report, so a pass beside a failure is a namesake's.
// It becomes a skip, which cancels nothing but still adds its time. There's an entry for each case.
fn discount_namesakes(edit entries: [Entry], cases: [Case]) {
  proved require entries.size == cases.size
  spec given = old entries
  claim every index, entry in entries {
    is_discounted(
      entry,
      given[index],
      is_node_entry(cases[index]) and is_beside_failure(entry, given, cases),
    )
  }

  var failed = Set<(Place, Text)>()
  for index, entry in entries {
    invariant every key: (Place, Text) {
      failed.has(key) == any at in 0..index {
        is_node_failure(entries[at], cases[at])
          and key.0 == entries[at].place
          and key.1 == entries[at].name
      }
    }

    if is_node(cases[index]) and status_of(entry.attempts) == :failed {
      failed.add((entry.place, entry.name))
    }
  }

  for index, edit entry in entries {
    invariant every at in 0..index {
      is_discounted(
        entries[at],
        given[at],
        is_node_entry(cases[at]) and is_beside_failure(given[at], given, cases),
      )
    }

    invariant every at in index..entries.size { entries[at] == given[at] }

    if is_node(cases[index]) and failed.has((entry.place, entry.name)) {
      discount_passes(edit entry.attempts)
    }
  }
}

fn discount_passes(edit attempts: [Attempt]) {
  claim not ever_passed(attempts) and ever_failed(attempts) == ever_failed(old attempts)

  for edit attempt in attempts {
    if attempt.outcome is :passed { attempt.outcome = :skipped("") }
  }
}
