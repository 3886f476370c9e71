// How a class is spelled in full, in the words of README.md and NOTES.md. Only claims use this. It
// shares nothing with classes.stet, so that one slip can't change both.
import ./places { Place }
import ./reports { Report }

pub spec fn has_class(reports: [Report], class_name: [u8]) -> Bool {
  any report in reports {
    any entry in report.entries { entry.place.class_name == class_name }
  }
}

// A place's class, with its suites from `first` on joined to the front.
pub spec fn dotted_from(place: Place, first: Int) -> [u8] {
  decreases place.suites.size - first

  suite = place.suites.get(first) else return place.class_name
  suite + "." + dotted_from(place, first + 1)
}

pub proof fn joining_more_is_longer(place: Place, first: Int, later: Int) {
  require 0 <= first <= later <= place.suites.size
  decreases later - first
  claim dotted_from(place, later).size <= dotted_from(place, first).size

  if first < later { joining_more_is_longer(place, first + 1, later) }
}

// How many of a place's suites are left, once it has joined all that spell a class of `reports`.
pub spec fn suites_left(place: Place, reports: [Report], least: Int) -> Int {
  decreases place.suites.size - least
  require least >= 0
  claim min(least, place.suites.size) <= result <= place.suites.size
  claim result == place.suites.size or has_class(reports, dotted_from(place, result))
  claim if place.is_class_exact {
    result == place.suites.size
  } else {
    every first in least..result { not has_class(reports, dotted_from(place, first)) }
  }

  if place.is_class_exact or least >= place.suites.size { return place.suites.size }

  if has_class(reports, dotted_from(place, least)) { return least }
  suites_left(place, reports, least + 1)
}

pub spec fn full_class(place: Place, reports: [Report]) -> [u8] {
  dotted_from(place, suites_left(place, reports, 0))
}

pub spec fn outer_suites(place: Place, reports: [Report]) -> [Text] {
  place.suites[..suites_left(place, reports, 0)]
}

// Whether an entry in `listing` has this name and full class. `reports` are all that were read.
pub spec fn has_title(listing: [Report], class_name: [u8], name: [u8], reports: [Report]) -> Bool {
  any report in listing {
    any entry in report.entries {
      entry.name == name and full_class(entry.place, reports) == class_name
    }
  }
}

pub spec fn has_exact_title(reports: [Report], class_name: [u8], name: [u8]) -> Bool {
  any report in reports {
    any entry in report.entries {
      entry.place.is_class_exact and entry.name == name and entry.place.class_name == class_name
    }
  }
}

// Whether this run's test in the class `full` may be the baseline's test in the class `short`.
pub spec fn may_stand_for(
  full: [u8],
  short: [u8],
  name: [u8],
  reports: [Report],
  baseline: [Report],
) -> Bool {
  both = reports + baseline
  adds_package(full, short)
    and has_title(reports, full, name, both)
    and not has_title(baseline, full, name, both)
    and not has_title(reports, short, name, both)
    and not has_exact_title(both, full, name)
    and not has_exact_title(both, short, name)
}

pub spec fn adds_package(full: [u8], short: [u8]) -> Bool {
  at = full.size - short.size
  at > 0 and full[at - 1] == '.' and full[at..] == short
}
