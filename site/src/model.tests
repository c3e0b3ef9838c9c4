// A slow, plain version of the sums, for the page tests to compare with. It shares no code with the
// rules, and mustn't.
import ./rules/visit { Kind, Plumber, Visit }
import ./sample/year

pub data Done { visit: Visit, came_back: Bool }

pub fn jobs(sample: Int = 1, today: Int = 364, period: Int = 30) -> List<Done> {
  calls = year.invent(sample).filter(visit => not visit.is_planned)
  var done = List<Done>()
  for _, at_address in calls.group_by(visit => visit.site.address) {
    for at, visit in at_address {
      if visit.day + period > today { continue }
      came_back = at_address[at + 1..].any(
        later => later.site.fixture == visit.site.fixture and later.day <= visit.day + period
      )
      done.push(Done { visit, came_back })
    }
  }

  done
}

pub fn by_plumber(plumber: Plumber, done: [Done]) -> List<Done> {
  done.filter(job => job.visit.plumber == plumber)
}

pub fn callbacks(done: [Done]) -> Int { done.count(job => job.came_back) }

pub fn rate(done: [Done]) -> F64 { F64(callbacks(done)) / F64(done.size) }

// The callbacks that `done` would bring at the rates of `yardstick`.
pub fn expected(done: [Done], yardstick: [Done]) -> F64 {
  var total = 0.0
  for kind, alike in done.group_by(job => job.visit.kind) {
    total += F64(alike.size) * rate(yardstick.filter(job => job.visit.kind == kind))
  }

  total
}

pub fn excess(done: [Done], yardstick: [Done]) -> F64 {
  F64(callbacks(done)) - expected(done, yardstick)
}

pub fn stocked(done: [Done]) -> List<Done> { done.filter(job => job.visit.missing is none) }
