// The counting behind the claims on shortages.
part of vans

proof fn count_of_lacking(part: Part, van: Plumber, jobs: [Job]) {
  claim lacking(part, jobs).count(job => job.plumber == van)
    == jobs.count(job => job.missing == part and job.plumber == van)
}

proof fn listed_once(found: [Shortage], part: Part) {
  require every at, one in found { Int(one.part) == at }
  claim found.filter(one => one.tally.jobs > 0).count(one => one.part == part)
    == Int(Int(part) < found.size and found[Int(part)].tally.jobs > 0)

  if found.size > 0 { listed_once(found[..found.size - 1], part) }
}

// Thirty jobs can't be shared among ten vans with under three each. With fifteen vans they could.
proof fn flagged_part_has_a_van(shortage: Shortage, jobs: [Job], with_parts: Norms) {
  require shortage.is_right_for(jobs, with_parts)

  spec without = lacking(shortage.part, jobs)
  claim shortage.vans_to_load.is_empty() != with_parts.earns_flag(without)

  if shortage.vans_to_load.first() is some(van) {
    prove shortage.vans_to_load.has(van)
  } else if with_parts.earns_flag(without) {
    every_job_has_one_van(without)
    sum_bounds(Plumber.all, van => without.count(job => job.plumber == van), 0, 2)
  }
}

proof fn every_job_has_one_van(jobs: [Job]) {
  claim Plumber.all.sum(van => jobs.count(job => job.plumber == van)) == jobs.size

  if jobs.size > 0 { every_job_has_one_van(jobs[..jobs.size - 1]) }
}
