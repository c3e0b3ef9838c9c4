// Shows that taking a plumber's own record from the team's leaves the others'.
part of norms

spec fn own_jobs(plumber: Plumber, jobs: [Job], kind: Kind) -> Int {
  jobs.count(job => job.plumber == plumber and job.kind == kind)
}

spec fn own_callbacks(plumber: Plumber, jobs: [Job], kind: Kind) -> Int {
  jobs.count(job => job.plumber == plumber and job.kind == kind and job.is_called_back)
}

spec fn is_own_record(record: Record, plumber: Plumber, jobs: [Job], kind: Kind) -> Bool {
  record.jobs == own_jobs(plumber, jobs, kind)
    and record.callbacks == own_callbacks(plumber, jobs, kind)
}

spec fn adds_up(plumber: Plumber, jobs: [Job], kind: Kind) -> Bool {
  others = not_by(plumber, jobs)
  own_jobs(plumber, jobs, kind) + others.count(job => job.kind == kind)
      == jobs.count(job => job.kind == kind)
    and own_callbacks(plumber, jobs, kind)
        + others.count(job => job.kind == kind and job.is_called_back)
      == jobs.count(job => job.kind == kind and job.is_called_back)
}

proof fn own_and_others_add_up(plumber: Plumber, jobs: [Job], kind: Kind) {
  claim adds_up(plumber, jobs, kind)

  if jobs.size > 0 { own_and_others_add_up(plumber, jobs[..jobs.size - 1], kind) }
}
