// How a class is spelled in full, in the words of README.md and NOTES.md. Only claims use this. It
// shares nothing with classes.stet, so that one slip can't change both.
import ./reports { Entry, Report }

pub spec fn has_class(reports: [Report], class_name: [u8]) -> Bool {
  any report in reports {
    any entry in report.entries { entry.place.class_name == class_name }
  }
}

// An entry's class, with its suites from `first` on joined to the front.
pub spec fn dotted_from(entry: Entry, first: Int) -> [u8] {
  decreases entry.place.suites.size - first

  suite = entry.place.suites.get(first) else return entry.place.class_name
  suite + "." + dotted_from(entry, first + 1)
}

pub proof fn joining_more_is_longer(entry: Entry, first: Int, later: Int) {
  require 0 <= first <= later <= entry.place.suites.size
  decreases later - first
  claim dotted_from(entry, later).size <= dotted_from(entry, first).size

  if first < later { joining_more_is_longer(entry, first + 1, later) }
}

// How many of an entry's suites are left, once it has joined all that spell a class of `reports`.
pub spec fn suites_left(entry: Entry, reports: [Report], least: Int) -> Int {
  decreases entry.place.suites.size - least
  require least >= 0
  claim min(least, entry.place.suites.size) <= result <= entry.place.suites.size
  claim result == entry.place.suites.size or has_class(reports, dotted_from(entry, result))
  claim if entry.place.is_class_exact {
    result == entry.place.suites.size
  } else {
    every first in least..result { not has_class(reports, dotted_from(entry, first)) }
  }

  if entry.place.is_class_exact or least >= entry.place.suites.size {
    return entry.place.suites.size
  }

  if has_class(reports, dotted_from(entry, least)) { return least }
  suites_left(entry, reports, least + 1)
}

pub spec fn full_class(entry: Entry, reports: [Report]) -> [u8] {
  dotted_from(entry, suites_left(entry, reports, 0))
}

pub spec fn outer_suites(entry: Entry, reports: [Report]) -> [Text] {
  entry.place.suites[..suites_left(entry, reports, 0)]
}

// Whether an entry in `listing` has this name and full class. `reports` are all that were read.
pub spec fn has_title(listing: [Report], class_name: [u8], name: [u8], reports: [Report]) -> Bool {
  any report in listing {
    any entry in report.entries {
      entry.name == name and full_class(entry, reports) == class_name
    }
  }
}

pub spec fn has_exact_title(reports: [Report], class_name: [u8], name: [u8]) -> Bool {
  any report in reports {
    any entry in report.entries {
      entry.place.is_class_exact and entry.name == name and entry.place.class_name == class_name
    }
  }
}

// Whether this run's test in the class `full` may be the baseline's test in the class `short`.
pub spec fn may_stand_for(
  full: [u8],
  short: [u8],
  name: [u8],
  reports: [Report],
  baseline: [Report],
) -> Bool {
  both = reports + baseline
  adds_package(full, short)
    and has_title(reports, full, name, both)
    and not has_title(baseline, full, name, both)
    and not has_title(reports, short, name, both)
    and not has_exact_title(both, full, name)
    and not has_exact_title(both, short, name)
}

pub spec fn adds_package(full: [u8], short: [u8]) -> Bool {
  at = full.size - short.size
  at > 0 and full[at - 1] == '.' and full[at..] == short
}
