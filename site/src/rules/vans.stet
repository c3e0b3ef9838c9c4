// Works out which missing parts cost callbacks, and which vans should carry them.
import ./ledger { Job }
import ./norms { Norms }
import ./tally { Tally }
import ./visit { Part, Plumber }

// A van that has been without a part this often is taken not to stock it.
pub const repeated_shortage = 3

// `tally` sets the jobs done without the part against like jobs where nothing was missing.
// `times_short` has a count for each plumber, in the roster's order.
pub data Shortage {
  key part: Part,
  tally: Tally,
  times_short: List<Int>,
  vans_to_load: List<Plumber>,
}

fn shortage_of(part: Part, jobs: [Job], with_parts: Norms) -> Shortage {
  // No part is recommended on only a few jobs, or for a van that has seldom been without it.
  claim result.vans_to_load.is_empty() or jobs.count(job => job.missing == part) >= 30
  claim every van in result.vans_to_load {
    jobs.count(job => job.missing == part and job.plumber == van) >= 3
  }

  without = jobs.filter(job => job.missing == part)
  tally = with_parts.tally(without)
  times_short = Plumber.all.map(van => without.count(job => job.plumber == van))
  often_short = Plumber.all.filter(van => times_short[Int(van)] >= repeated_shortage)
  Shortage {
    part,
    tally,
    times_short,
    vans_to_load: if tally.verdict() == :above { often_short } else { [] },
  }
}

// The parts that were missing on the `shown` jobs, the costliest first. The yardstick comes from
// `all` the jobs, since a filter may hide every one that had its parts.
pub fn shortages(shown: [Job], all: [Job]) -> List<Shortage> {
  with_parts = Norms(all.filter(job => job.missing is none))
  found = Part.all.map(part => shortage_of(part, shown, with_parts))
  found.filter(one => one.tally.jobs > 0).sorted_by(one => -one.tally.excess())
}
