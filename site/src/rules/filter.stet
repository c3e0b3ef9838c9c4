// Narrows the jobs down to one job type, building age or missing part, or to one of each.
import ./ledger { Job }
import ./norms { Record }
import ./visit { BuildingAge, JobType, Part }

// Whether the van had what the job needed.
pub type Supply = stocked | missing(Part)

pub fn Supply.label(self) -> Str {
  match self {
    :stocked => "Nothing missing"
    :missing(part) => part.label
  }
}

// Something that the dispatcher can click.
pub type Choice = job_type(JobType) | age(BuildingAge) | supply(Supply)

pub fn Choice.label(self) -> Text {
  match self {
    :job_type(job_type) => job_type.label
    :age(age) => age.label
    :supply(supply) => supply.label()
  }
}

fn Choice.fits(self, job: Job) -> Bool {
  match self {
    :job_type(job_type) => job.kind.job_type == job_type
    :age(age) => job.kind.age == age
    :supply(:stocked) => job.missing is none
    :supply(:missing(part)) => job.missing == part
  }
}

fn Choice.is_rival_of(self, other: Choice) -> Bool {
  (self, other) is (:job_type(_), :job_type(_)) | (:age(_), :age(_)) | (:supply(_), :supply(_))
}

// A job has to fit all of the choices.
pub type Filter { pub readonly choices: List<Choice> }

pub fn Filter.new() -> Filter { Filter { choices: [] } }

// Adds a choice, in place of any other from its group.
pub fn Filter.choosing(self, choice: Choice) -> Filter {
  Filter { choices: @choices.filter(other => not other.is_rival_of(choice)) + [choice] }
}

// What a click does. It makes a choice, or takes it back if it's already made.
pub fn Filter.toggling(self, choice: Choice) -> Filter {
  if not @choices.has(choice) { return @choosing(choice) }
  Filter { choices: @choices.filter(other => other != choice) }
}

pub fn Filter.apply(self, jobs: [Job]) -> List<Job> {
  jobs.filter(job => @choices.all(choice => choice.fits(job)))
}

// The record of the jobs that would show if this choice were made.
pub fn Filter.preview(self, choice: Choice, jobs: [Job]) -> Record {
  norms.record_of(@choosing(choice).apply(jobs))
}
