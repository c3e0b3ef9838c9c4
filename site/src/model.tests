// A slow, plain version of the sums, for the page tests to compare with. It shares no code with the
// rules, and mustn't.
import ./rules/visit { Firm, JobType, Kind, Part, Plumber, Visit }
import ./sample/year

// The visit is frozen, so that the many filters below needn't copy its names.
pub data Done { visit: Frozen<Visit>, came_back: Bool }

pub fn jobs(sample: Int = 1, today: Int = 364, period: Int = 30) -> List<Done> {
  jobs_among(year.invent(sample), today, period)
}

// The visits are in the order that they were made.
pub fn jobs_among(visits: [Visit], today: Int, period: Int) -> List<Done> {
  calls = visits.filter(visit => not visit.is_planned)
  var done = List<Done>()
  for _, at_address in calls.group_by(visit => visit.site.address) {
    for at, visit in at_address {
      if visit.day + period > today { continue }
      came_back = at_address[at + 1..].any(
        later => later.site.fixture == visit.site.fixture and later.day <= visit.day + period
      )
      done.push(Done { visit: Frozen.of(visit), came_back })
    }
  }

  done
}

pub fn by_plumber(plumber: Plumber, done: [Done]) -> List<Done> {
  done.filter(job => job.visit.plumber == plumber)
}

pub fn callbacks(done: [Done]) -> Int { done.count(job => job.came_back) }

pub fn rate(done: [Done]) -> F64 { F64(callbacks(done)) / F64(done.size) }

// What's expected of the plumbers who did these jobs. That's the rate of the others on each kind,
// or of the whole team if the others did under 30.
pub fn expected(done: [Done], all: [Done]) -> F64 {
  var millionths = 0
  for kind, alike in done.group_by(job => job.visit.kind) {
    team = all.filter(job => job.visit.kind == kind)
    for plumber, own in alike.group_by(job => job.visit.plumber) {
      others = team.filter(job => job.visit.plumber != plumber)
      millionths += at_rate_of(if others.size >= 30 { others } else { team }, own)
    }
  }

  F64(millionths) / 1_000_000.0
}

// What these jobs would have brought with nothing missing, at the whole team's rates.
fn expected_with_parts(short: [Done], all: [Done]) -> F64 {
  var millionths = 0
  for kind, alike in short.group_by(job => job.visit.kind) {
    millionths += at_rate_of(stocked(all.filter(job => job.visit.kind == kind)), alike)
  }

  F64(millionths) / 1_000_000.0
}

// The millionths of a callback that `done` would bring at the rate of `known`, rounded down for
// each job.
fn at_rate_of(known: [Done], done: [Done]) -> Int {
  if known.is_empty() { return 1_000_000 * callbacks(done) }
  done.size * (1_000_000 * callbacks(known) / known.size)
}

pub fn excess(done: [Done], all: [Done]) -> F64 { F64(callbacks(done)) - expected(done, all) }

// The extra callbacks that came of going without a part.
pub fn cost(short: [Done], all: [Done]) -> F64 {
  F64(callbacks(short)) - expected_with_parts(short, all)
}

pub fn stocked(done: [Done]) -> List<Done> { done.filter(job => job.visit.missing is none) }

pub fn of_type(job_type: JobType, done: [Done]) -> List<Done> {
  done.filter(job => job.visit.kind.job_type == job_type)
}

pub fn lacking(part: Part, done: [Done]) -> List<Done> {
  done.filter(job => job.visit.missing == part)
}

pub fn is_flagged(done: [Done], all: [Done]) -> Bool { tone(done, all) == "above" }
pub fn is_praised(done: [Done], all: [Done]) -> Bool { tone(done, all) == "below" }

pub fn tone(done: [Done], all: [Done]) -> Text { tone_against(expected(done, all), done) }

pub fn part_tone(short: [Done], all: [Done]) -> Text {
  tone_against(expected_with_parts(short, all), short)
}

// The name of the verdict, as it's written in a class.
fn tone_against(usual: F64, done: [Done]) -> Text {
  if done.size < 30 { return "too_few" }
  most = usual + F64(done.size) / 1_000_000.0
  if F64(callbacks(done)).sqrt() > most.sqrt() + 1.0 { return "above" }
  if usual.sqrt() > F64(callbacks(done) + 1).sqrt() + 1.0 { "below" } else { "as_expected" }
}

pub fn is_back_on_track(before: [Done], since: [Done], all: [Done]) -> Bool {
  is_flagged(before, all) and went_well(since, all) and went_well(comparable(since, all), all)
}

// Ties are kept by allowing for what rounding took off.
fn went_well(done: [Done], all: [Done]) -> Bool {
  done.size >= 30 and (1_000_000.0 * excess(done, all)).round() < F64(done.size)
}

// The jobs of kinds of which the other plumbers did at least 30.
fn comparable(done: [Done], all: [Done]) -> List<Done> {
  done.filter(job => {
    Visit { kind, plumber, .. } = job.visit
    all.count(other => other.visit.kind == kind and other.visit.plumber != plumber) >= 30
  })
}

pub data Placing { plumber: Plumber, rate: F64, ratio: F64, raw: Int, fair: Int }

pub fn placings(shown: [Done], all: [Done], firm: Firm) -> List<Placing> {
  ranked = firm.plumbers.filter(plumber => by_plumber(plumber, shown).size >= 30)
  own = ranked.map(plumber => by_plumber(plumber, shown))
  rates = own.map(done => rate(done))
  ratios = own.map(done => ratio(done, all))
  List.filled_by(ranked.size, at => Placing {
    plumber: ranked[at],
    rate: rates[at],
    ratio: ratios[at],
    raw: place(at, rates),
    fair: place(at, ratios),
  })
}

fn ratio(done: [Done], all: [Done]) -> F64 {
  millionths = (1_000_000.0 * expected(done, all)).round()
  if millionths == 0.0 and callbacks(done) == 0 {
    1.0
  } else {
    F64(1_000_000 * callbacks(done)) / millionths
  }
}

fn place(at: Int, figures: [F64]) -> Int {
  1
    + figures.count(other => other < figures[at])
    + figures[..at].count(other => other == figures[at])
}

pub type Cause =
  | van(List<Done>)
  | maybe_van(List<Done>)
  | skill(JobType, mentor: Plumber?)
  | unclear

pub fn cause(plumber: Plumber, shown: [Done], all: [Done], firm: Firm) -> Cause {
  own = by_plumber(plumber, shown)
  short = own.filter(job => job.visit.missing is not none)
  if is_mostly_parts(own, all) {
    return if is_flagged(short, all) { :van(short) } else { :maybe_van(short) }
  }

  weak = firm.job_types
    .filter(job_type => is_flagged(of_type(job_type, own), all))
    .filter(job_type => not is_mostly_parts(of_type(job_type, own), all))
  worst = weak.max_by(job_type => excess(of_type(job_type, own), all)) else return :unclear
  records = firm.plumbers.map(other => by_plumber(other, of_type(worst, shown)))
  able = records.filter(done => done.size >= 30 and excess(done, all) < 0.0)
  :skill(worst, able.min_by(done => excess(done, all)).map(done => done[0].visit.plumber))
}

fn is_mostly_parts(done: [Done], all: [Done]) -> Bool {
  excess(done.filter(job => job.visit.missing is not none), all) > excess(stocked(done), all)
}

pub fn vans_to_load(part: Part, shown: [Done], all: [Done], firm: Firm) -> List<Plumber> {
  short = lacking(part, shown)
  if part_tone(short, all) != "above" { return [] }
  often = firm.plumbers.filter(van => by_plumber(van, short).size >= 3)
  if not often.is_empty() { return often }
  firm.plumbers.filter(van => not by_plumber(van, short).is_empty())
}

// The parts that these jobs went without three times or more, and how often, from the most down.
pub fn often_missing(short: [Done], firm: Firm) -> List<(Part, Int)> {
  var found = List<(Part, Int)>()
  for times in reverse 3..=short.size {
    for part in firm.parts {
      if lacking(part, short).size == times { found.push((part, times)) }
    }
  }

  found
}
