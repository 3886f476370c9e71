// The terms and lemmas that the proofs in identity.stet use.
part of identity

// Whether the suites are enough to tell each report's places apart, and only there if it needs
// them.
spec fn fits(distinguishing: Distinguishing, reports: [Report], classes: Classes) -> Bool {
  (every report in reports { tells_apart(distinguishing, report, classes) })
    and every title, _ in distinguishing {
      any report in reports { lists_twice(report, title, classes) }
    }
}

spec fn tells_apart(distinguishing: Distinguishing, report: Report, classes: Classes) -> Bool {
  every title: Title {
    every a in report.entries {
      every b in report.entries {
        if is_listed_as(a, title, classes) and is_listed_as(b, title, classes) {
          differ_only_in(
            place_under(title, a, classes),
            place_under(title, b, classes),
            suites_for(title, distinguishing),
          )
        }
      }
    }
  }
}

spec fn suites_for(title: Title, distinguishing: Distinguishing) -> [Text] {
  if distinguishing.get(title) is some(suites) { suites.keys() } else { [] }
}

spec fn lists_twice(report: Report, title: Title, classes: Classes) -> Bool {
  any a in report.entries {
    any b in report.entries {
      is_listed_as(a, title, classes)
        and is_listed_as(b, title, classes)
        and place_under(title, a, classes) != place_under(title, b, classes)
    }
  }
}

spec fn is_listed_as(entry: Entry, title: Title, classes: Classes) -> Bool {
  entry.name == title.1
    and (entry.place.class_name == title.0 or classes.class_of(entry.place, entry.name) == title.0)
}

spec fn place_under(title: Title, entry: Entry, classes: Classes) -> [Text] {
  if entry.place.class_name == title.0 {
    entry.place.suites
  } else {
    classes.suites_of(entry.place)
  }
}

spec fn has_grown(later: Distinguishing, earlier: Distinguishing) -> Bool {
  every title: Title {
    every suite in suites_for(title, earlier) { suites_for(title, later).has(suite) }
  }
}

spec fn are_places_of(
  places: Map<Title, List<[Text]>>,
  entries: [Entry],
  classes: Classes,
) -> Bool {
  (every title: Title {
    every entry in entries {
      if is_listed_as(entry, title, classes) {
        places.get(title) is some(listed) and listed.has(place_under(title, entry, classes))
      }
    }
  })
    and every title, listed in places {
      every place in listed {
        any entry in entries {
          is_listed_as(entry, title, classes) and place_under(title, entry, classes) == place
        }
      }
    }
}

spec fn have_same_ends(a: [Text], b: [Text], start: Int, end: Int) -> Bool {
  start >= 0
    and end >= 0
    and start + end <= min(a.size, b.size)
    and a[..start] == b[..start]
    and a[a.size - end..] == b[b.size - end..]
}

spec fn has_middle(names: [Text], place: [Text], start: Int, end: Int) -> Bool {
  every at, suite in place {
    if start <= at < place.size - end { names.has(suite) }
  }
}

// Whether `names` has all that's left of two places, once some ends that they share are cut off.
spec fn differ_only_in(a: [Text], b: [Text], names: [Text]) -> Bool {
  opaque
  any start in 0..=a.size {
    any end in 0..=a.size {
      have_same_ends(a, b, start, end)
        and has_middle(names, a, start, end)
        and has_middle(names, b, start, end)
    }
  }
}

proof fn more_names_do_no_harm(a: [Text], b: [Text], names: [Text], more: [Text]) {
  about differ_only_in(a, b, names), differ_only_in(a, b, more)
  claim if differ_only_in(a, b, names) and names.all(name => more.has(name)) {
    differ_only_in(a, b, more)
  }
}

proof fn stay_apart(a: [Text], b: [Text], names: [Text], is_kept: fn(Text) -> Bool) {
  require differ_only_in(a, b, names), every name in names { is_kept(name) }
  claim if a.filter(is_kept) == b.filter(is_kept) { a == b }

  prove every start in 0..=a.size {
    every end in 0..=a.size {
      if have_same_ends(a, b, start, end)
          and has_middle(names, a, start, end)
          and has_middle(names, b, start, end)
          and a.filter(is_kept) == b.filter(is_kept) {
        a == b
      }
    }
  } by {
    keeps_middle(a, start, end, is_kept)
    keeps_middle(b, start, end, is_kept)
  }
}

proof fn keeps_middle(place: [Text], start: Int, end: Int, is_kept: fn(Text) -> Bool) {
  require start >= 0, end >= 0, start + end <= place.size
  require every at in start..place.size - end { is_kept(place[at]) }

  spec front = place[..start]
  spec middle = place[start..place.size - end]
  spec back = place[place.size - end..]
  claim place.filter(is_kept) == front.filter(is_kept) + middle + back.filter(is_kept)
  claim place == front + middle + back
}
