// Narrows the jobs down to one job type, building age or missing part, or to one of each, and to
// those from a day on.
import ./ledger { Job }
import ./norms { Norms, Record }
import ./visit { BuildingAge, JobType, Part, Plumber }

part proofs/filter

// Whether the van had what the job needed.
pub type Supply = stocked | missing(Part)

pub fn Supply.label(self) -> Str {
  match self {
    :stocked => "Nothing missing"
    :missing(part) => part.label
  }
}

// Something that the dispatcher can click.
pub type Choice = job_type(JobType) | age(BuildingAge) | supply(Supply)

pub fn Choice.label(self) -> Text {
  match self {
    :job_type(job_type) => job_type.label
    :age(age) => age.label
    :supply(supply) => supply.label()
  }
}

fn Choice.fits(self, job: Job) -> Bool {
  match self {
    :job_type(job_type) => job.kind.job_type == job_type
    :age(age) => job.kind.age == age
    :supply(:stocked) => job.missing is none
    :supply(:missing(part)) => job.missing == part
  }
}

fn Choice.is_rival_of(self, other: Choice) -> Bool {
  (self, other) is (:job_type(_), :job_type(_)) | (:age(_), :age(_)) | (:supply(_), :supply(_))
}

// The three choices that lead to a job: its type, its building's age and what its van lacked.
pub spec fn Choice.describes(self, job: Job) -> Bool {
  supply = if job.missing is some(part) { Supply.missing(part) } else { Supply.stocked }
  self == :job_type(job.kind.job_type) or self == :age(job.kind.age) or self == :supply(supply)
}

pub spec fn Choice.group(self) -> Int {
  match self {
    :job_type(_) => 1
    :age(_) => 2
    :supply(_) => 3
  }
}

// The choices that have been clicked, in that order.
pub type Choices { pub readonly made: List<Choice> }
  // Two choices from one group would hide every job.
  claim every later in 0..@made.size {
    every earlier in 0..later { @made[earlier].group() != @made[later].group() }
  }

pub fn Choices.new() -> Choices {
  claim result.made.is_empty()

  Choices { made: [] }
}

// Adds a choice, in place of any other from its group.
pub fn Choices.choosing(self, choice: Choice) -> Choices {
  claim every other: Choice {
    result.made.has(other)
      == if other.group() == choice.group() { other == choice } else { @made.has(other) }
  }

  Choices { made: @made.filter(other => not other.is_rival_of(choice)) + [choice] }
}

// What a click does. It makes a choice, or takes it back if it's already made.
pub fn Choices.toggling(self, choice: Choice) -> Choices {
  claim result.made.has(choice) == not @made.has(choice)
  claim every other in result.made { other == choice or @made.has(other) }
  claim every other in @made { other.group() == choice.group() or result.made.has(other) }

  if not @made.has(choice) { return @choosing(choice) }
  Choices { made: @made.filter(other => other != choice) }
}

// A job has to fit all of the choices, and be done on or after any `from_day`. That may be outside
// the records, and is negative if it's before them.
pub data Filter { choices: Choices = Choices(), from_day: Int? = none }

pub spec fn Filter.describes(self, job: Job) -> Bool {
  every choice in @choices.made { choice.describes(job) }
}

pub spec fn Filter.shows(self, job: Job) -> Bool {
  @describes(job) and (if @from_day is some(from) { job.day >= from })
}

pub fn Filter.is_empty(self) -> Bool { @choices.made.is_empty() and @from_day is none }

pub fn Filter.apply(self, jobs: [Job]) -> List<Job> {
  claim result == jobs.filter(job => @shows(job))

  jobs.filter(job => not @is_too_early(job) and @fits(job))
}

// The jobs that fit the choices, but were done before `from_day`.
pub fn Filter.earlier(self, jobs: [Job]) -> List<Job> {
  claim result == jobs.filter(job => @describes(job) and @from_day is some(from) and job.day < from)

  jobs.filter(job => @is_too_early(job) and @fits(job))
}

// Whatever is chosen, a plumber's jobs, callbacks and expected callbacks before a day and from it
// on add up to those with no day set.
pub proof fn a_day_splits_the_totals(filter: Filter, plumber: Plumber, jobs: [Job], usual: Norms) {
  spec before = filter.earlier(jobs).filter(job => job.plumber == plumber)
  spec since = filter.apply(jobs).filter(job => job.plumber == plumber)
  spec whole = Filter { ..filter, from_day: none }.apply(jobs).filter(job => job.plumber == plumber)
  claim before.size + since.size == whole.size
  claim norms.actual(before) + norms.actual(since) == norms.actual(whole)
  claim usual.expected(before) + usual.expected(since) == usual.expected(whole)

  if jobs.size > 0 {
    a_day_splits_the_totals(filter, plumber, jobs[..jobs.size - 1], usual)
  }
}

fn Filter.fits(self, job: Job) -> Bool { @choices.made.all(choice => choice.fits(job)) }

pub fn Filter.is_too_early(self, job: Job) -> Bool { @from_day is some(from) and job.day < from }

// For each choice, the record of the jobs that would show if it were made. There may be 86 choices,
// so they're all counted in one pass. One that would show no jobs is left out.
pub fn Filter.previews(self, jobs: [Job]) -> Map<Choice, Record> {
  claim every choice: Choice {
    shown = Filter { ..self, choices: @choices.choosing(choice) }.apply(jobs)
    record = result.get(choice) else Record {}
    record.jobs == shown.size and record.callbacks == shown.count(job => job.is_called_back)
  }

  var records = Map<Choice, Record>()
  for at, job in jobs {
    invariant every choice: Choice {
      record = records.get(choice) else Record {}
      record.jobs == jobs[..at].count(done => @would_show(choice, done))
        and record.callbacks
          == jobs[..at].count(done => @would_show(choice, done) and done.is_called_back)
    }

    if @is_too_early(job) { continue }
    supply = if job.missing is some(part) { Supply.missing(part) } else { Supply.stocked }
    @credit(edit records, :job_type(job.kind.job_type), job)
    @credit(edit records, :age(job.kind.age), job)
    @credit(edit records, :supply(supply), job)
  }

  prove every choice: Choice { @counts_as_shown(choice, jobs) } by {
    shown_by_choosing(self, choice, jobs)
  }

  records
}

fn Filter.credit(self, edit records: Map<Choice, Record>, choice: Choice, job: Job) {
  if @choices.made.all(other => other.is_rival_of(choice) or other.fits(job)) {
    records.get_or_insert(choice, Record {}).add(job)
  }
}
