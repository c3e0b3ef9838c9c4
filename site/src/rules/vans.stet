// Works out which missing parts cost callbacks, and which vans should carry them.
import ./ledger { Job }
import ./norms { Norms }
import ./selections { lacking }
import ./tally { Tally }
import ./visit { Firm, Part, Plumber }

part proofs/vans

// A van that has been without a part this often is taken not to stock it.
pub const repeated_shortage = 3

// `tally` sets the jobs done without the part against like jobs where nothing was missing.
// `times_short` has a count for each plumber, in the roster's order.
pub data Shortage {
  key part: Part,
  tally: Tally,
  times_short: List<Int>,
  vans_to_load: List<Plumber>,
}

// Whether no van did three of these jobs, as can happen in a large crew.
pub spec fn is_spread_thin(without: [Job], firm: Firm) -> Bool {
  every van in firm.plumbers { without.count(job => job.plumber == van) < 3 }
}

// A van gets the part exactly when the jobs without it earn a flag, and that van did three of them.
// If no van did, then one is enough.
pub spec fn Shortage.is_right_for(self, jobs: [Job], with_parts: Norms, firm: Firm) -> Bool {
  without = lacking(@part, jobs)
  enough = if is_spread_thin(without, firm) { 1 } else { 3 }
  with_parts.is_tally_of(@tally, without)
    and (every van in @vans_to_load { firm.plumbers.has(van) })
    and @times_short.size == firm.plumbers.size
    and every at, van in firm.plumbers {
      times = without.count(job => job.plumber == van)
      @times_short[at] == times
        and @vans_to_load.has(van) == (with_parts.earns_flag(without) and times >= enough)
    }
}

fn shortage_of(part: Part, jobs: [Job], with_parts: Norms, firm: Firm) -> Shortage {
  claim result.part == part and result.is_right_for(jobs, with_parts, firm)

  // No part is recommended on only a few jobs, or for a van that has never been without it. Nor is
  // it for one that has seldom been, unless that's so of them all.
  claim result.vans_to_load.is_empty() or jobs.count(job => job.missing == part) >= 30
  claim every van in result.vans_to_load {
    times = jobs.count(job => job.missing == part and job.plumber == van)
    times >= 3 or (times >= 1 and is_spread_thin(lacking(part, jobs), firm))
  }

  without = jobs.filter(job => job.missing == part)
  tally = with_parts.tally(without)
  times_short = firm.plumbers.map(van => without.count(job => job.plumber == van))
  prove every at, van in firm.plumbers {
    times_short[at] == jobs.count(job => job.missing == part and job.plumber == van)
  } by {
    count_of_lacking(part, van, jobs)
  }

  enough = if times_short.any(times => times >= repeated_shortage) { repeated_shortage } else { 1 }
  vans_without = firm.plumbers.filter(van => without.count(job => job.plumber == van) >= enough)
  Shortage {
    part,
    tally,
    times_short,
    vans_to_load: if tally.verdict() == :above { vans_without } else { [] },
  }
}

pub spec fn are_by_crew(jobs: [Job], firm: Firm) -> Bool {
  every job in jobs { firm.plumbers.has(job.plumber) }
}

// The parts that were missing on the `shown` jobs, the costliest first. The yardstick comes from
// `all` the jobs, since a filter may hide every one that had its parts.
pub fn shortages(shown: [Job], all: [Job], firm: Firm) -> List<Shortage> {
  spec yardstick = Norms(all.filter(job => job.missing is none))
  claim every one in result {
    firm.parts.has(one.part) and one.is_right_for(shown, yardstick, firm)
  }

  claim every part in firm.parts {
    result.count(one => one.part == part) == if lacking(part, shown).is_empty() { 0 } else { 1 }
  }

  claim every at in 1..result.size {
    result[at - 1].tally.excess_millionths() >= result[at].tally.excess_millionths()
  }

  // Nobody is told to buy a part on a few jobs, or when going without it cost nothing.
  claim every one in result {
    without = lacking(one.part, shown)
    one.vans_to_load.is_empty() or (without.size >= 30 and yardstick.excess(without) > 0)
  }

  // The table says "Carry it" of a part that earns a flag, so there has to be a van to put it on.
  claim every one in result {
    if yardstick.earns_flag(lacking(one.part, shown)) and are_by_crew(shown, firm) {
      not one.vans_to_load.is_empty()
    }
  }

  with_parts = Norms(all.filter(job => job.missing is none))
  found = firm.parts.map(part => shortage_of(part, shown, with_parts, firm))
  listed = found.filter(one => one.tally.jobs > 0)
  prove every part in firm.parts {
    listed.count(one => one.part == part) == if lacking(part, shown).is_empty() { 0 } else { 1 }
  } by {
    listed_once(found, part, firm)
  }

  prove every one in listed {
    if are_by_crew(shown, firm) {
      one.vans_to_load.is_empty() != with_parts.earns_flag(lacking(one.part, shown))
    }
  } by {
    flagged_part_has_a_van(one, shown, with_parts, firm)
  }

  listed.sorted_by(one => -one.tally.excess_millionths())
}

// How often one van was without a part.
pub data Lack { part: Part, times: Int }

pub spec fn times_without(part: Part, van: Plumber, jobs: [Job]) -> Int {
  jobs.count(job => job.plumber == van and job.missing == part)
}

// It has just the parts that the van lacked three times or more, with their counts. The most often
// lacked comes first, and ties follow the list of parts, so none is there twice.
pub spec fn is_order_for(van: Plumber, order: [Lack], jobs: [Job], firm: Firm) -> Bool {
  (every one in order {
    one.times == times_without(one.part, van, jobs) and one.times >= 3
  })
    and (every part in firm.parts {
      times_without(part, van, jobs) < 3 or any one in order { one.part == part }
    })
    and every at in 1..order.size {
      (first, next) = (order[at - 1], order[at])
      first.times > next.times
        or (first.times == next.times and is_listed_before(first.part, next.part, firm))
    }
}

pub spec fn is_listed_before(first: Part, next: Part, firm: Firm) -> Bool {
  firm.parts.find(first) is some(earlier)
    and firm.parts.find(next) is some(later)
    and earlier < later
}

// What to order for one van, whether or not each part is costly by itself.
pub fn often_lacked(van: Plumber, jobs: [Job], firm: Firm) -> List<Lack> {
  claim is_order_for(van, result, jobs, firm)

  own = jobs.filter(job => job.plumber == van)
  all = firm.parts.map(part => Lack { part, times: own.count(job => job.missing == part) })
  all.filter(one => one.times >= repeated_shortage).sorted_by(one => -one.times)
}
