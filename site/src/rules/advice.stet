// Works out what kind of support a flagged plumber needs.
import ./ledger { Job }
import ./norms { Norms }
import ./selections { done_by, of_type, stocked, unstocked }
import ./tally { Tally }
import ./team { Score, Share, mix_of_work, score, scores }
import ./vans { Lack }
import ./visit { Firm, JobType, Plumber }

// A van's `tally` is of the plumber's jobs with any part missing.
pub type Support =
  | restock(tally: Tally, lacked: List<Lack>)
  | check_van(tally: Tally, lacked: List<Lack>)
  | coach(weakest: Share, mentor: Plumber?)
  | review

// Looks for the cause of a plumber's extra callbacks.
pub fn support_for(flagged: Score, jobs: [Job], usual: Norms, firm: Firm) -> Support {
  spec done = done_by(flagged.plumber, jobs)
  spec parts_missing = done_by(flagged.plumber, unstocked(jobs))
  spec is_mostly_parts = 2 * usual.excess(parts_missing) > flagged.tally.excess_millionths()

  // If their jobs with a part missing hold over half of the gap, the van is restocked, or just
  // checked if those wouldn't earn a flag alone. Otherwise it's their weakest job type.
  claim (result is :restock(_, _)) == (is_mostly_parts and usual.earns_flag(parts_missing))
  claim (result is :check_van(_, _)) == (is_mostly_parts and not usual.earns_flag(parts_missing))
  claim match result {
    :restock(blamed, named) | :check_van(blamed, named) => usual.is_tally_of(blamed, parts_missing)
      and vans.is_order_for(flagged.plumber, named, jobs, firm)
    :coach(blamed, mentor) => is_weakest(blamed, done, usual, firm)
      and is_best_mentor(mentor, of_type(blamed.job_type, jobs), usual, firm)
    :review => is_weakest(none, done, usual, firm)
  }

  // Nothing is blamed on only a few jobs, and nobody is sent to learn from a novice or themselves.
  claim if result is :restock(_, _) { parts_missing.size >= 30 }
  claim if result is :coach(blamed, _) { of_type(blamed.job_type, done).size >= 30 }
  claim if result is :coach(blamed, some(mentor)) {
    mentor != flagged.plumber and done_by(mentor, of_type(blamed.job_type, jobs)).size >= 30
  }

  // Nobody is coached on work that goes as well as expected when they have the parts.
  claim if result is :coach(blamed, _) { usual.excess(stocked(of_type(blamed.job_type, done))) > 0 }

  // Nor is a plumber asked to answer for a gap that's all on jobs with a part missing.
  claim if usual.excess(parts_missing) >= flagged.tally.excess_millionths() > 0 {
    result is not :coach(_, _) | :review
  }

  without_parts = score(flagged.plumber, jobs.filter(job => job.missing is not none), usual)
  if 2 * without_parts.tally.excess_millionths() > flagged.tally.excess_millionths() {
    lacked = vans.often_lacked(flagged.plumber, jobs, firm)
    if without_parts.verdict == :above { return :restock(without_parts.tally, lacked) }
    return :check_van(without_parts.tally, lacked)
  }

  weakest = weak_spot(flagged.plumber, jobs, usual, firm) else return :review
  proof same_jobs_either_way(flagged.plumber, weakest.job_type, jobs)
  :coach(weakest, mentor_for(weakest.job_type, jobs, usual, firm))
}

// The flagged plumbers whose advice is to restock the van, and not just to check it.
pub fn vans_to_restock(all: [Score], jobs: [Job], usual: Norms, firm: Firm) -> List<Plumber> {
  claim result == all.filter(one => is_to_restock(one, jobs, usual)).map(one => one.plumber)

  all
    .filter(one => one.verdict == :above and support_for(one, jobs, usual, firm) is :restock(_, _))
    .map(one => one.plumber)
}

pub spec fn is_to_restock(one: Score, jobs: [Job], usual: Norms) -> Bool {
  parts_missing = done_by(one.plumber, unstocked(jobs))
  one.verdict == :above
    and 2 * usual.excess(parts_missing) > one.tally.excess_millionths()
    and usual.earns_flag(parts_missing)
}

proof fn same_jobs_either_way(plumber: Plumber, job_type: JobType, jobs: [Job]) {
  claim of_type(job_type, done_by(plumber, jobs)) == done_by(plumber, of_type(job_type, jobs))
}

// These jobs would earn a flag alone, and at least half of their gap is on those that had their
// parts.
pub spec fn is_weak(jobs: [Job], usual: Norms) -> Bool {
  usual.earns_flag(jobs) and 2 * usual.excess(stocked(jobs)) >= usual.excess(jobs)
}

// Of the weak job types, it has the most extra callbacks. It's none only if there's no such type.
pub spec fn is_weakest(found: Share?, done: [Job], usual: Norms, firm: Firm) -> Bool {
  share = found
    else return every job_type in firm.job_types { not is_weak(of_type(job_type, done), usual) }
  blamed = of_type(share.job_type, done)
  usual.is_tally_of(share.tally, blamed)
    and is_weak(blamed, usual)
    and every job_type in firm.job_types {
      others = of_type(job_type, done)
      if is_weak(others, usual) { usual.excess(others) <= usual.excess(blamed) }
    }
}

fn weak_spot(plumber: Plumber, jobs: [Job], usual: Norms, firm: Firm) -> Share? {
  claim is_weakest(result, done_by(plumber, jobs), usual, firm)

  own = jobs.filter(job => job.plumber == plumber)
  weak = mix_of_work(plumber, jobs, usual, firm).filter(share => needs_coaching(share, own, usual))
  weak.max_by(share => share.tally.excess_millionths())
}

fn needs_coaching(share: Share, own: [Job], usual: Norms) -> Bool {
  spec done = of_type(share.job_type, own)
  claim if usual.is_tally_of(share.tally, done) { result == is_weak(done, usual) }

  alike = own.filter(job => job.kind.job_type == share.job_type)
  with_parts = usual.tally(alike.filter(job => job.missing is none))
  share.tally.verdict() == :above
    and 2 * with_parts.excess_millionths() >= share.tally.excess_millionths()
}

// Of those who did 30 of these jobs, they saved the most callbacks. It's none only if none of those
// saved any.
pub spec fn is_best_mentor(found: Plumber?, alike: [Job], usual: Norms, firm: Firm) -> Bool {
  best = if found is some(mentor) { usual.excess(done_by(mentor, alike)) } else { 0 }
  (if found is some(mentor) { done_by(mentor, alike).size >= 30 and best < 0 })
    and every other in firm.plumbers {
      theirs = done_by(other, alike)
      theirs.size < 30 or best <= usual.excess(theirs)
    }
}

fn mentor_for(job_type: JobType, jobs: [Job], usual: Norms, firm: Firm) -> Plumber? {
  spec alike = of_type(job_type, jobs)
  claim is_best_mentor(result, alike, usual, firm)

  all = scores(jobs.filter(job => job.kind.job_type == job_type), usual, firm)
  prove every one in all { usual.is_tally_of(one.tally, done_by(one.plumber, alike)) }
  able = all.filter(one => one.verdict != :too_few and one.tally.excess_millionths() < 0)
  able.min_by(one => one.tally.excess_millionths())?.plumber
}
