// Works out how many callbacks a set of jobs would normally bring.
import ./ledger { Job }
import ./tally { Tally, is_beyond_luck, one_callback }
import ./visit { Kind }

// How many jobs there were, and how many of them were called back.
pub data Record { jobs: Size = 0, callbacks: Size = 0 }

// The callback rate in whole percent, for the length of a bar or the depth of a tint.
pub fn Record.percent(self) -> Int { 100 * @callbacks / max(@jobs, 1) }

pub fn record_of(jobs: [Job]) -> Record {
  Record { jobs: jobs.size, callbacks: jobs.count(job => job.is_called_back) }
}

// The whole team's record on each kind of job.
pub type Norms { records: Map<Kind, Record> }

pub fn Norms.record(self, kind: Kind) -> Record { @records.get(kind) else Record {} }

pub fn Norms.new(jobs: [Job]) -> Norms {
  claim every kind: Kind { is_record_of(result.record(kind), jobs, kind) }

  var norms = Norms { records: Map() }
  for at, job in jobs {
    invariant every kind: Kind { is_record_of(norms.record(kind), jobs[..at], kind) }

    edit record = norms.records.get_or_insert(job.kind, Record {})
    record.jobs += 1
    if job.is_called_back { record.callbacks += 1 }
  }

  norms
}

pub spec fn is_record_of(record: Record, jobs: [Job], kind: Kind) -> Bool {
  record.jobs == jobs.count(job => job.kind == kind)
    and record.callbacks == jobs.count(job => job.kind == kind and job.is_called_back)
}

// The share of a callback that a job like this normally brings, in millionths. A job with nothing
// to compare it to is expected to go as it did, so that it counts neither for nor against anyone.
pub fn Norms.risk(self, job: Job) -> Size {
  spec team = @record(job.kind)
  claim result == @exact_risk(job)
  claim if team.jobs > 0 {
    result * team.jobs <= team.callbacks * 1_000_000 < (result + 1) * team.jobs
  }

  record = @record(job.kind)
  if record.jobs == 0 {
    return if job.is_called_back { one_callback } else { 0 }
  }

  record.callbacks * one_callback / record.jobs
}

pub fn Norms.tally(self, jobs: [Job]) -> Tally {
  claim result.jobs == jobs.size and result.callbacks == jobs.count(job => job.is_called_back)
  claim result.expected_millionths == @expected(jobs)

  record = record_of(jobs)
  Tally {
    jobs: record.jobs,
    callbacks: record.callbacks,
    expected_millionths: jobs.sum(job => @risk(job)),
  }
}

// The rest is for claims, whose arithmetic can't overflow. It's all in millionths of a callback.
pub spec fn Norms.exact_risk(self, job: Job) -> Int {
  team = @record(job.kind)
  if team.jobs > 0 {
    team.callbacks * 1_000_000 / team.jobs
  } else {
    Int(job.is_called_back) * 1_000_000
  }
}

pub spec fn Norms.expected(self, jobs: [Job]) -> Int { jobs.sum(job => @exact_risk(job)) }

pub spec fn actual(jobs: [Job]) -> Int { jobs.count(job => job.is_called_back) * 1_000_000 }

pub spec fn Norms.excess(self, jobs: [Job]) -> Int { actual(jobs) - @expected(jobs) }

pub spec fn Norms.earns_flag(self, jobs: [Job]) -> Bool {
  jobs.size >= 30 and is_beyond_luck(actual(jobs), @expected(jobs) + jobs.size)
}

pub spec fn Norms.is_tally_of(self, given: Tally, jobs: [Job]) -> Bool {
  given.jobs == jobs.size
    and given.callbacks == jobs.count(job => job.is_called_back)
    and given.expected_millionths == @expected(jobs)
}
