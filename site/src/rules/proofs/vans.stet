// The counting behind the claims on shortages.
part of vans

proof fn count_of_lacking(part: Part, van: Plumber, jobs: [Job]) {
  claim lacking(part, jobs).count(job => job.plumber == van)
    == jobs.count(job => job.missing == part and job.plumber == van)
}

proof fn listed_once(found: [Shortage], part: Part, firm: Firm) {
  require every at, one in found { firm.parts.find(one.part) == at }
  claim found.filter(one => one.tally.jobs > 0).count(one => one.part == part)
    == Int(any one in found { one.part == part and one.tally.jobs > 0 })

  if found.size > 0 { listed_once(found[..found.size - 1], part, firm) }
}

// Somebody did the first job without the part, so if no van lacked it often, theirs gets it.
proof fn flagged_part_has_a_van(shortage: Shortage, jobs: [Job], with_parts: Norms, firm: Firm) {
  require shortage.is_right_for(jobs, with_parts, firm)

  spec without = lacking(shortage.part, jobs)
  claim if are_by_crew(jobs, firm) {
    shortage.vans_to_load.is_empty() != with_parts.earns_flag(without)
  }

  if shortage.vans_to_load.is_empty()
      and are_by_crew(jobs, firm)
      and without.first() is some(first) {
    prove jobs.has(first) and firm.plumbers.has(first.plumber)
    prove without.count(job => job.plumber == first.plumber) >= 1
    if with_parts.earns_flag(without) {
      prove every van in firm.plumbers { not shortage.vans_to_load.has(van) }
    }
  }
}
