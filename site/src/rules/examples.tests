// Small visits, jobs and scores for the rules' tests to build on.
import ./ledger { Job }
import ../sample/cast
import ./norms { Norms }
import ./team { Score }
import ./visit { Day, Kind, Part, Plumber, Site, Visit }

pub const easy = Kind { job_type: cast.faucet, age: :modern }
pub const hard = Kind { job_type: cast.repipe, age: :prewar }

pub fn call(
  day: Day,
  address: Str = "1 Mill Lane",
  fixture: Str = "Shower",
  plumber: Plumber = cast.rosa,
) -> Visit {
  Visit { day, site: Site { address, fixture }, kind: easy, plumber }
}

pub fn planned(day: Day) -> Visit { Visit { ..call(day), is_planned: true } }

// A run of like jobs, of which the first `callbacks` came back.
pub fn batch(
  plumber: Plumber,
  kind: Kind,
  jobs: Size,
  callbacks: Size,
  missing: Part? = none,
  day: Day = 0,
) -> List<Job> {
  List.filled_by(jobs, at => Job {
    at,
    day,
    plumber,
    kind,
    missing,
    is_called_back: at < callbacks,
  })
}

pub fn scores_of(jobs: [Job]) -> List<Score> { team.scores(jobs, Norms.of_others(jobs), cast.firm) }

pub fn score_of(plumber: Plumber, jobs: [Job]) -> Score {
  scores_of(jobs).first_where(one => one.plumber == plumber) else panic("everyone has a score")
}
