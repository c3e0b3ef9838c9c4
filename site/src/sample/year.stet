// Invents a year of visits. Nothing in them says which are returns.
import random { Rng }
import time
import ../rules/logbook { Logbook, Span }
import ../rules/visit { Day, Kind, Site, Visit }
import ./cast
import ./crew { Member }
import ./town

pub const last_day: Day = 364
pub const span = Span { first_date: time.Date { year: 2026, month: 1, day: 1 }, last_day }

pub fn logbook_of(sample: Int) -> Logbook {
  Logbook { firm: cast.firm, span, visits: invent(sample) }
}

// The same sample number always gives the same visits.
pub fn invent(sample: Int) -> List<Visit> {
  var rng = random.new(sample)
  members = crew.hire(edit rng, is_shuffled: sample != 1)
  var office = Office { rng, members, visits: [] }
  for day in 0..=last_day {
    is_weekend = span.date_of(day).weekday() >= 6
    calls = if is_weekend { office.rng.between(3, 7) } else { office.rng.between(15, 23) }
    for _ in 0..calls { office.take_call(day) }
  }

  office.visits.sorted_by(visit => visit.day)
}

type Office { rng: Rng, members: List<Member>, visits: List<Visit> }

fn Office.take_call(edit self, day: Day) {
  trade = town.trades[@draw(town.trades.map(one => one.demand))]
  kind = Kind { job_type: trade.job_type, age: @pick(cast.firm.ages) }
  house = @rng.between(1, town.houses_per_street)
  street = @pick(town.streets(kind.age))
  site = Site { address: "{house} {street}", fixture: @pick(trade.fixtures) }

  var next_call: Day? = day
  while next_call is some(due) and due <= last_day { next_call = @send_plumber(due, site, kind) }
}

// Returns the day on which the customer will call again, if the repair doesn't hold.
fn Office.send_plumber(edit self, day: Day, site: Site, kind: Kind) -> Day? {
  chosen = @draw(@members.map(one => one.pull(kind, day)))
  member = @members[chosen]
  part = @pick(town.trade(kind.job_type).parts)
  missing = if @rng.chance(member.chance_of_lacking(part)) { some(part) } else { none }
  visit = Visit { day, site, kind, plumber: member.plumber, missing }
  @visits.push(visit)

  var finished = day
  if @rng.chance(chance_of_second_visit(visit)) {
    finished += @rng.between(1, 4)
    @visits.push(Visit { ..visit, day: finished, missing: none, is_planned: true })
  }

  if not @rng.chance(member.chance_of_callback(kind, missing)) { return none }

  // Most bad repairs show within two weeks, but a few take months.
  wait = -10.0 * (1.0 - @rng.float()).ln()
  finished + 1 + wait.to_int_clamped(0, 120)
}

fn chance_of_second_visit(visit: Visit) -> F64 {
  if visit.kind.job_type == cast.repipe or visit.missing is not none { 0.3 } else { 0.03 }
}

fn Office.pick<T: Copy>(edit self, options: [T]) -> T {
  @rng.choice(options) else panic("none of the town's lists is empty")
}

fn Office.draw(edit self, weights: [F64]) -> Int {
  @rng.weighted(weights) else panic("some weight is always positive")
}
