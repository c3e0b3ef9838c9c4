// Narrows the jobs down to one job type, building age or missing part, or to one of each, and to
// those from a day on.
import ./ledger { Job }
import ./norms { Norms, Record }
import ./visit { BuildingAge, JobType, Part, Plumber }

part proofs/filter

// Whether the van had what the job needed.
pub type Supply = stocked | missing(Part)

pub fn Supply.label(self) -> Str {
  match self {
    :stocked => "Nothing missing"
    :missing(part) => part.label
  }
}

// Something that the dispatcher can click.
pub type Choice = job_type(JobType) | age(BuildingAge) | supply(Supply)

pub fn Choice.label(self) -> Text {
  match self {
    :job_type(job_type) => job_type.label
    :age(age) => age.label
    :supply(supply) => supply.label()
  }
}

fn Choice.fits(self, job: Job) -> Bool {
  match self {
    :job_type(job_type) => job.kind.job_type == job_type
    :age(age) => job.kind.age == age
    :supply(:stocked) => job.missing is none
    :supply(:missing(part)) => job.missing == part
  }
}

fn Choice.is_rival_of(self, other: Choice) -> Bool {
  (self, other) is (:job_type(_), :job_type(_)) | (:age(_), :age(_)) | (:supply(_), :supply(_))
}

// The three choices that lead to a job: its type, its building's age and what its van lacked.
pub spec fn Choice.describes(self, job: Job) -> Bool {
  supply = if job.missing is some(part) { Supply.missing(part) } else { Supply.stocked }
  self == :job_type(job.kind.job_type) or self == :age(job.kind.age) or self == :supply(supply)
}

pub spec fn Choice.group(self) -> Int {
  match self {
    :job_type(_) => 1
    :age(_) => 2
    :supply(_) => 3
  }
}

// A job has to fit all of the choices, and be done on or after any `from_day`. That may be outside
// the records, and is negative if it's before them.
pub type Filter { pub readonly choices: List<Choice>, pub readonly from_day: Int? }
  // Two choices from one group would hide every job.
  claim every later in 0..@choices.size {
    every earlier in 0..later { @choices[earlier].group() != @choices[later].group() }
  }

pub spec fn Filter.describes(self, job: Job) -> Bool {
  every choice in @choices { choice.describes(job) }
}

pub spec fn Filter.shows(self, job: Job) -> Bool {
  @describes(job) and (if @from_day is some(from) { job.day >= from })
}

pub fn Filter.new() -> Filter {
  claim result.choices.is_empty() and result.from_day is none

  Filter { choices: [], from_day: none }
}

pub fn Filter.is_empty(self) -> Bool { @choices.is_empty() and @from_day is none }

pub fn Filter.counting_from(self, from_day: Int?) -> Filter {
  claim result.from_day == from_day and result.choices == @choices

  Filter { ..self, from_day }
}

// Adds a choice, in place of any other from its group.
pub fn Filter.choosing(self, choice: Choice) -> Filter {
  claim every other: Choice {
    result.choices.has(other)
      == if other.group() == choice.group() { other == choice } else { @choices.has(other) }
  }

  claim result.from_day == @from_day

  Filter { ..self, choices: @choices.filter(other => not other.is_rival_of(choice)) + [choice] }
}

// What a click does. It makes a choice, or takes it back if it's already made.
pub fn Filter.toggling(self, choice: Choice) -> Filter {
  claim result.choices.has(choice) == not @choices.has(choice)
  claim every other in result.choices { other == choice or @choices.has(other) }
  claim every other in @choices { other.group() == choice.group() or result.choices.has(other) }
  claim result.from_day == @from_day

  if not @choices.has(choice) { return @choosing(choice) }
  Filter { ..self, choices: @choices.filter(other => other != choice) }
}

pub fn Filter.apply(self, jobs: [Job]) -> List<Job> {
  claim result == jobs.filter(job => @shows(job))

  jobs.filter(job => not @is_too_early(job) and @fits(job))
}

// The jobs that fit the choices, but were done before `from_day`.
pub fn Filter.earlier(self, jobs: [Job]) -> List<Job> {
  claim result == jobs.filter(job => @describes(job) and @from_day is some(from) and job.day < from)

  jobs.filter(job => @is_too_early(job) and @fits(job))
}

// Whatever is chosen, a plumber's jobs, callbacks and expected callbacks before a day and from it
// on add up to those with no day set.
pub proof fn a_day_splits_the_totals(filter: Filter, plumber: Plumber, jobs: [Job], usual: Norms) {
  spec before = filter.earlier(jobs).filter(job => job.plumber == plumber)
  spec since = filter.apply(jobs).filter(job => job.plumber == plumber)
  spec whole = filter.counting_from(none).apply(jobs).filter(job => job.plumber == plumber)
  claim before.size + since.size == whole.size
  claim norms.actual(before) + norms.actual(since) == norms.actual(whole)
  claim usual.expected(before) + usual.expected(since) == usual.expected(whole)

  if jobs.size > 0 {
    a_day_splits_the_totals(filter, plumber, jobs[..jobs.size - 1], usual)
  }
}

fn Filter.fits(self, job: Job) -> Bool { @choices.all(choice => choice.fits(job)) }

pub fn Filter.is_too_early(self, job: Job) -> Bool { @from_day is some(from) and job.day < from }

// For each choice, the record of the jobs that would show if it were made. There may be 86 choices,
// so they're all counted in one pass. One that would show no jobs is left out.
pub fn Filter.previews(self, jobs: [Job]) -> Map<Choice, Record> {
  claim every choice: Choice {
    shown = @choosing(choice).apply(jobs)
    record = result.get(choice) else Record {}
    record.jobs == shown.size and record.callbacks == shown.count(job => job.is_called_back)
  }

  var records = Map<Choice, Record>()
  for at, job in jobs {
    invariant every choice: Choice {
      record = records.get(choice) else Record {}
      record.jobs == jobs[..at].count(done => @would_show(choice, done))
        and record.callbacks
          == jobs[..at].count(done => @would_show(choice, done) and done.is_called_back)
    }

    if @is_too_early(job) { continue }
    supply = if job.missing is some(part) { Supply.missing(part) } else { Supply.stocked }
    @credit(edit records, :job_type(job.kind.job_type), job)
    @credit(edit records, :age(job.kind.age), job)
    @credit(edit records, :supply(supply), job)
  }

  prove every choice: Choice { @counts_as_shown(choice, jobs) } by {
    shown_by_choosing(self, choice, jobs)
  }

  records
}

fn Filter.credit(self, edit records: Map<Choice, Record>, choice: Choice, job: Job) {
  if @choices.all(other => other.is_rival_of(choice) or other.fits(job)) {
    records.get_or_insert(choice, Record {}).add(job)
  }
}
