// Works out how many callbacks a set of jobs would normally bring.
import ./ledger { Job }
import ./selections { not_by }
import ./tally { Tally, is_beyond_luck, one_callback }
import ./visit { Kind, Plumber }

part proofs/norms

// Fewer jobs than this by a plumber's colleagues are no yardstick.
pub const fewest_by_others = 30

// How many jobs there were, and how many of them were called back.
pub data Record { jobs: Size = 0, callbacks: Size = 0 }

// The callback rate in whole percent, for the length of a bar or the depth of a tint.
pub fn Record.percent(self) -> Int { 100 * @callbacks / max(@jobs, 1) }

fn record_of(jobs: [Job]) -> Record {
  Record { jobs: jobs.size, callbacks: jobs.count(job => job.is_called_back) }
}

pub fn Record.add(edit self, job: Job) {
  @jobs += 1
  if job.is_called_back { @callbacks += 1 }
}

// The whole team's record on each kind of job. `own_records` has each plumber's share of it, which
// their yardstick leaves out only where the others did enough jobs. `Norms.new` leaves that empty.
pub type Norms { records: Map<Kind, Record>, own_records: Map<(Plumber, Kind), Record> }
  claim every (_, kind), own in @own_records {
    own.callbacks <= (@records.get(kind) else Record {}).callbacks
  }

pub fn Norms.record(self, kind: Kind) -> Record { @records.get(kind) else Record {} }

// Compares each job with the whole team's, whoever did it. That's how a part is judged.
pub fn Norms.new(jobs: [Job]) -> Norms {
  claim every kind: Kind { is_record_of(result.record(kind), jobs, kind) }
  claim every job: Job { is_record_of(result.yardstick(job), jobs, job.kind) }

  var records = Map<Kind, Record>()
  for at, job in jobs {
    invariant every kind: Kind {
      is_record_of(records.get(kind) else Record {}, jobs[..at], kind)
    }

    records.get_or_insert(job.kind, Record {}).add(job)
  }

  Norms { records, own_records: Map() }
}

// Compares each job with the other plumbers', since a plumber's own would hide both weakness and
// skill. That's how a plumber is judged.
pub fn Norms.of_others(jobs: [Job]) -> Norms {
  claim every kind: Kind { is_record_of(result.record(kind), jobs, kind) }
  claim every job: Job {
    others = not_by(job.plumber, jobs)
    are_enough = others.count(other => other.kind == job.kind) >= 30
    is_record_of(result.yardstick(job), if are_enough { others } else { jobs }, job.kind)
      and result.is_comparable(job) == are_enough
  }

  var own_records = Map<(Plumber, Kind), Record>()
  for at, job in jobs {
    invariant every plumber: Plumber {
      every kind: Kind {
        is_own_record(own_records.get((plumber, kind)) else Record {}, plumber, jobs[..at], kind)
      }
    }

    own_records.get_or_insert((job.plumber, job.kind), Record {}).add(job)
  }

  prove every plumber: Plumber {
    every kind: Kind { adds_up(plumber, jobs, kind) }
  } by {
    own_and_others_add_up(plumber, jobs, kind)
  }

  Norms { ..Norms(jobs), own_records }
}

pub spec fn is_record_of(record: Record, jobs: [Job], kind: Kind) -> Bool {
  record.jobs == jobs.count(job => job.kind == kind)
    and record.callbacks == jobs.count(job => job.kind == kind and job.is_called_back)
}

// Whether the others did enough jobs of this one's kind to be its yardstick. Ask this only of
// norms from `Norms.of_others`. Those from `Norms.new` don't know who did what, so they would count
// the plumber's own jobs among the others'.
pub fn Norms.is_comparable(self, job: Job) -> Bool {
  are_enough_left(@record(job.kind), @own_record(job))
}

fn Norms.own_record(self, job: Job) -> Record {
  @own_records.get((job.plumber, job.kind)) else Record {}
}

fn are_enough_left(team: Record, own: Record) -> Bool { team.jobs - own.jobs >= fewest_by_others }

// The record that this job is measured against.
pub fn Norms.yardstick(self, job: Job) -> Record {
  (team, own) = (@record(job.kind), @own_record(job))
  if not are_enough_left(team, own) { return team }
  Record { jobs: team.jobs - own.jobs, callbacks: team.callbacks - own.callbacks }
}

// The share of a callback that a job like this normally brings, in millionths. A job with nothing
// to compare it to is expected to go as it did, so that it counts neither for nor against anyone.
pub fn Norms.risk(self, job: Job) -> Size {
  spec alike = @yardstick(job)
  claim result == @exact_risk(job)
  claim if alike.jobs > 0 {
    result * alike.jobs <= alike.callbacks * 1_000_000 < (result + 1) * alike.jobs
  }

  record = @yardstick(job)
  if record.jobs == 0 {
    return if job.is_called_back { one_callback } else { 0 }
  }

  record.callbacks * one_callback / record.jobs
}

// Where the others did 30 jobs of a kind, nothing about a plumber's own jobs changes what's
// expected of them on it: neither their callbacks, nor how many they did.
pub proof fn own_work_never_moves_the_yardstick(
  job: Job,
  is_called_back: Bool,
  jobs: [Job],
  changed: [Job],
) {
  require not_by(job.plumber, changed) == not_by(job.plumber, jobs)
  require not_by(job.plumber, jobs).count(other => other.kind == job.kind) >= 30
  claim if Norms.of_others(jobs) returns before and Norms.of_others(changed) returns after {
    after.exact_risk(Job { ..job, is_called_back }) == before.exact_risk(job)
  }
}

pub fn Norms.tally(self, jobs: [Job]) -> Tally {
  claim result.jobs == jobs.size and result.callbacks == jobs.count(job => job.is_called_back)
  claim result.expected_millionths == @expected(jobs)

  record = record_of(jobs)
  Tally {
    jobs: record.jobs,
    callbacks: record.callbacks,
    expected_millionths: jobs.sum(job => @risk(job)),
  }
}

// The rest is for claims, whose arithmetic can't overflow. It's all in millionths of a callback.
pub spec fn Norms.exact_risk(self, job: Job) -> Int {
  alike = @yardstick(job)
  if alike.jobs > 0 {
    alike.callbacks * 1_000_000 / alike.jobs
  } else {
    Int(job.is_called_back) * 1_000_000
  }
}

pub spec fn Norms.expected(self, jobs: [Job]) -> Int { jobs.sum(job => @exact_risk(job)) }

pub spec fn actual(jobs: [Job]) -> Int { jobs.count(job => job.is_called_back) * 1_000_000 }

pub spec fn Norms.excess(self, jobs: [Job]) -> Int { actual(jobs) - @expected(jobs) }

pub spec fn Norms.earns_flag(self, jobs: [Job]) -> Bool {
  jobs.size >= 30 and is_beyond_luck(actual(jobs), @expected(jobs) + jobs.size)
}

pub spec fn Norms.are_on_track(self, jobs: [Job]) -> Bool {
  jobs.size >= 30 and @excess(jobs) < jobs.size
}

pub spec fn Norms.is_tally_of(self, given: Tally, jobs: [Job]) -> Bool {
  given.jobs == jobs.size
    and given.callbacks == jobs.count(job => job.is_called_back)
    and given.expected_millionths == @expected(jobs)
}
