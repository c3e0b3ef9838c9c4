// Decides who is back on track since the date that jobs are counted from.
import ./ledger { Job }
import ./norms { Norms }
import ./selections { done_by, not_by }
import ./team { score }
import ./visit { Firm, Plumber }

// Those who needed support on their `earlier` jobs, and are on track in their jobs `since`.
pub fn back_on_track(earlier: [Job], since: [Job], usual: Norms, firm: Firm) -> List<Plumber> {
  claim result == firm.plumbers.filter(
    plumber => usual.earns_flag(done_by(plumber, earlier)) and has_mended(plumber, since, usual)
  )

  // Nobody is said to have had a problem on a few jobs, or for doing as well as expected. So with
  // no earlier jobs, nobody is named.
  claim every plumber in result {
    before = done_by(plumber, earlier)
    before.size >= 30 and usual.excess(before) > 0
  }

  // Nobody gets good news beside a flag.
  claim every plumber in result { not usual.earns_flag(done_by(plumber, since)) }

  firm.plumbers.filter(
    plumber => score(plumber, earlier, usual).verdict == :above
      and has_mended(plumber, since, usual)
  )
}

// Work that few others do goes much as expected however bad it is, so the rest has to show it too.
fn has_mended(plumber: Plumber, since: [Job], usual: Norms) -> Bool {
  spec done = done_by(plumber, since)
  claim result
    == (usual.are_on_track(done)
      and usual.are_on_track(done.filter(job => usual.is_comparable(job))))

  own = since.filter(job => job.plumber == plumber)
  usual.tally(own).is_on_track()
    and usual.tally(own.filter(job => usual.is_comparable(job))).is_on_track()
}

// Good news never rests on a plumber's being compared with themselves. `all` has every job that
// counts.
pub proof fn good_news_is_measured_against_others(
  earlier: [Job],
  since: [Job],
  all: [Job],
  firm: Firm,
) {
  claim if Norms.of_others(all) returns usual
      and back_on_track(earlier, since, usual, firm) returns named {
    every plumber in named {
      shared = done_by(plumber, since).filter(job => is_shared_work(job, all))
      shared.size >= 30 and usual.excess(shared) < shared.size
    }
  }
}

pub spec fn is_shared_work(job: Job, all: [Job]) -> Bool {
  not_by(job.plumber, all).count(other => other.kind == job.kind) >= 30
}
