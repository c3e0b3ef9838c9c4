// Decides which visits count as jobs, and which of those jobs were called back.
import ./links
import ./visit { Day, Kind, Part, Plumber, Site, Visit }

part proofs/ledger

pub table Outcome | label: Str    | is_counted: Bool {
  held            | "Held"        | true
  called_back     | "Called back" | true
  too_recent      | "Too recent"  | false
  planned         | "Planned"     | false
}

// A visit that counts. `at` is its position in the ledger.
pub data Job {
  at: Size,
  day: Day,
  plumber: Plumber,
  kind: Kind,
  missing: Part?,
  is_called_back: Bool,
}

// All that's known at the end of `today`. For each visit, `returns` has the position of the return
// that it brought within `period` days.
pub type Ledger {
  pub readonly visits: List<Visit>,
  pub readonly returns: List<Size?>,
  pub readonly today: Day,
  pub readonly period: Size,
}
  claim every at in 1..@visits.size { @visits[at - 1].day <= @visits[at].day }
  claim @returns.size == @visits.size
  claim every at in 0..@visits.size { links.is_right_link(@visits, at, @returns[at], @period) }

// The visits may be in any order. Those on the same day stay in the order that they're given.
pub fn Ledger.new(all_visits: [Visit], today: Day, period: Size) -> Ledger {
  claim is_permutation(result.visits, all_visits.filter(visit => visit.day <= today))
  claim result.today == today and result.period == period

  // The order within a day decides which visit was the job, and which was its return.
  claim every day in 0..=today { on_day(result.visits, day) == on_day(all_visits, day) }

  known = all_visits.filter(visit => visit.day <= today)
  prove every day in 0..=today { on_day(known, day) == on_day(all_visits, day) } by {
    past_day_is_known(all_visits, today, day)
  }

  visits = by_day(known)
  Ledger { returns: links.find_returns(visits, period), visits, today, period }
}

pub spec fn on_day(visits: [Visit], day: Int) -> List<Visit> {
  visits.filter(visit => visit.day == day)
}

// This sorts the positions, which tell the proof where each visit came from.
fn by_day(given: [Visit]) -> List<Visit> {
  claim is_permutation(result, given)
  claim every at in 1..result.size { result[at - 1].day <= result[at].day }
  claim every day: Day { on_day(result, day) == on_day(given, day) }

  var sources = List<Int>.filled_by(given.size, at => at)
  sources.sort_by(at => given[at].day)
  sorted = sources.map(at => given[at])
  prove is_permutation(sorted, given)
  prove every day: Day { on_day(sorted, day) == on_day(given, day) } by {
    day_keeps_its_order(sorted, given, sources, day)
  }

  sorted
}

// The positions of all the visits to a site, planned ones included.
pub fn Ledger.visits_to(self, site: Site) -> List<Size> {
  claim every at in result { at < @visits.size and @visits[at].site == site }
  claim every at, visit in @visits {
    if visit.site == site { result.has(at) }
  }

  claim every next in 1..result.size { result[next - 1] < result[next] }

  var positions = List<Size>()
  for at, visit in @visits {
    if visit.site == site { positions.push(at) }
  }

  positions
}

// One return is never held against two visits.
pub proof fn no_return_counts_twice(ledger: Ledger, first: Size, second: Size) {
  require first < second < ledger.visits.size
  claim ledger.returns[first] is none or ledger.returns[first] != ledger.returns[second]
}

pub fn Ledger.outcome(self, at: Size) -> Outcome {
  require at < @visits.size
  claim (result == :planned) == @visits[at].is_planned
  claim result.is_counted == @may_count(at)
  claim (result == :called_back) == (@may_count(at) and @returns[at] is not none)

  visit = @visits[at]
  if visit.is_planned { return :planned }

  // A recent job is left out even if it has already come back. Otherwise the latest weeks would
  // add their failures to the figures, but none of their successes.
  if @today - visit.day < @period { return :too_recent }
  if @returns[at] is none { :held } else { :called_back }
}

// Gives the visit at this position as a job, or none if it doesn't count.
fn Ledger.job(self, at: Size) -> Job? {
  require at < @visits.size

  outcome = @outcome(at)
  if not outcome.is_counted { return none }
  Visit { day, plumber, kind, missing, .. } = @visits[at]
  Job { at, day, plumber, kind, missing, is_called_back: outcome == :called_back }
}

// Neither a planned visit nor one that's still inside its callback period may count.
pub spec fn Ledger.may_count(self, at: Int) -> Bool {
  0 <= at < @visits.size and not @visits[at].is_planned and @visits[at].day + @period <= @today
}

// Whether the job says what its visit says, and is called back just if that visit had a return.
pub spec fn Ledger.agrees_with(self, job: Job) -> Bool {
  visit = @visits.get(job.at) else return false
  has_return = any later in 0..@visits.size { links.is_return(@visits, job.at, later, @period) }
  job.day == visit.day
    and job.plumber == visit.plumber
    and job.kind == visit.kind
    and job.missing == visit.missing
    and job.is_called_back == has_return
}

// Every figure on the page is worked out from these.
pub fn Ledger.jobs(self) -> List<Job> {
  claim every job in result { @may_count(job.at) and @agrees_with(job) }
  claim every at in 0..@visits.size {
    if @may_count(at) { result.count(job => job.at == at) == 1 }
  }

  var jobs = List<Job>()
  for at in 0..@visits.size {
    invariant every job in jobs { job.at < at and @may_count(job.at) and @agrees_with(job) }

    if @job(at) is some(job) { jobs.push(job) }
  }

  jobs
}
