// Small visits for the rules' tests to build on.
import ./visit { Day, Fixture, Kind, Plumber, Site, Visit }

pub const easy = Kind { job_type: :faucet, age: :modern }
pub const hard = Kind { job_type: :repipe, age: :prewar }

pub fn call(
  day: Day,
  address: Str = "1 Mill Lane",
  fixture: Fixture = :shower,
  plumber: Plumber = :rosa,
) -> Visit {
  Visit { day, site: Site { address, fixture }, kind: easy, plumber }
}

pub fn planned(day: Day) -> Visit { Visit { ..call(day), is_planned: true } }
