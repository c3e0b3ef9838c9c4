// The sets of jobs that claims speak of. The code filters for itself and never calls these, so that
// one slip can't be in both.
import ./ledger { Job }
import ./visit { JobType, Part, Plumber }

pub spec fn done_by(plumber: Plumber, jobs: [Job]) -> List<Job> {
  jobs.filter(job => job.plumber == plumber)
}

pub spec fn not_by(plumber: Plumber, jobs: [Job]) -> List<Job> {
  jobs.filter(job => job.plumber != plumber)
}

pub spec fn of_type(job_type: JobType, jobs: [Job]) -> List<Job> {
  jobs.filter(job => job.kind.job_type == job_type)
}

pub spec fn stocked(jobs: [Job]) -> List<Job> { jobs.filter(job => job.missing is none) }
pub spec fn unstocked(jobs: [Job]) -> List<Job> { jobs.filter(job => job.missing is not none) }

pub spec fn lacking(part: Part, jobs: [Job]) -> List<Job> {
  jobs.filter(job => job.missing == part)
}
