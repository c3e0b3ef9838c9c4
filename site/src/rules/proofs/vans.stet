// The counting behind the claims on shortages.
part of vans

proof fn count_of_lacking(part: Part, van: Plumber, jobs: [Job]) {
  claim lacking(part, jobs).count(job => job.plumber == van)
    == jobs.count(job => job.missing == part and job.plumber == van)
}

proof fn listed_once(found: [Shortage], part: Part, firm: Firm) {
  require every at, one in found { firm.parts.find(one.part) == at }
  claim found.filter(one => one.tally.jobs > 0).count(one => one.part == part)
    == Int(any one in found { one.part == part and one.tally.jobs > 0 })

  if found.size > 0 { listed_once(found[..found.size - 1], part, firm) }
}

// Thirty jobs can't be shared among ten vans with under three each. With fifteen vans they could.
proof fn flagged_part_has_a_van(shortage: Shortage, jobs: [Job], with_parts: Norms, firm: Firm) {
  require shortage.is_right_for(jobs, with_parts, firm)

  spec without = lacking(shortage.part, jobs)
  claim shortage.vans_to_load.is_empty() != with_parts.earns_flag(without)

  if shortage.vans_to_load.first() is some(van) {
    prove shortage.vans_to_load.has(van)
  } else if with_parts.earns_flag(without) {
    every_job_has_one_van(without, firm)
    sum_bounds(firm.plumbers, van => without.count(job => job.plumber == van), 0, 2)
  }
}

proof fn every_job_has_one_van(jobs: [Job], firm: Firm) {
  claim firm.plumbers.sum(van => jobs.count(job => job.plumber == van)) == jobs.size

  if jobs.size > 0 { every_job_has_one_van(jobs[..jobs.size - 1], firm) }
}
