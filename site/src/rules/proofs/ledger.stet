// Shows that sorting the visits by day leaves each day's visits just as they were.
part of ledger

proof fn past_day_is_known(visits: [Visit], today: Day, day: Int) {
  require day <= today
  claim on_day(visits.filter(visit => visit.day <= today), day) == on_day(visits, day)
}

proof fn day_keeps_its_order(sorted: [Visit], given: [Visit], sources: [Int], day: Int) {
  require is_permutation(sorted, given) and are_in_order(sorted, given, sources, day)
  claim on_day(sorted, day) == on_day(given, day)

  same_or_fewer(sorted, given, sources, day)
}

// Whether a day's visits were picked from `given` in order. `sources` has where each came from.
spec fn are_in_order(picked: [Visit], given: [Visit], sources: [Int], day: Int) -> Bool {
  picked.size <= sources.size and every at, visit in picked {
    if visit.day == day {
      0 <= sources[at] < given.size
        and given[sources[at]] == visit
        and every earlier in 0..at { picked[earlier].day != day or sources[earlier] < sources[at] }
    }
  }
}

// Visits that are picked in order are the ones that were given, unless some were left behind.
proof fn same_or_fewer(picked: [Visit], given: [Visit], sources: [Int], day: Int) {
  require are_in_order(picked, given, sources, day)

  spec ours = on_day(picked, day)
  spec theirs = on_day(given, day)
  claim ours.size < theirs.size or ours == theirs

  if picked.last() is some(last) {
    rest = picked[..picked.size - 1]
    if last.day == day {
      from = sources[rest.size]
      same_or_fewer(rest, given[..from], sources, day)
    } else {
      same_or_fewer(rest, given, sources, day)
    }
  }
}
