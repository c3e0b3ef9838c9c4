import ./examples { call, planned }
import ../sample/cast

fn outcomes(visits: [Visit], today: Day) -> List<Outcome> {
  ledger = Ledger(visits, today, 30)
  List.filled_by(ledger.visits.size, at => ledger.outcome(at))
}

fn blame(visits: [Visit]) -> List<(Plumber, Bool)> {
  Ledger(visits, 100, 30).jobs().map(job => (job.plumber, job.is_called_back))
}

expect Ledger([], 100, 30).jobs().is_empty()

test "a job counts from the day that its callback period ends" {
  expect outcomes([call(10)], 39) == [:too_recent]
  expect outcomes([call(10)], 40) == [:held]
}

test "a recent job is left out even though it has already come back" {
  expect outcomes([call(10), call(12)], 39) == [:too_recent, :too_recent]
}

test "a recent return still counts against an older job" {
  expect outcomes([call(10), call(38)], 40) == [:called_back, :too_recent]
}

test "a planned visit is neither a job nor a callback" {
  expect outcomes([call(0), planned(3)], 100) == [:held, :planned]
  expect Ledger([call(0), planned(3)], 100, 30).jobs().size == 1
}

test "visits are put in order, and those in the future are unknown" {
  expect outcomes([call(9_000_000), call(8), call(2)], 100) == [:called_back, :held]
}

test "a callback goes to whoever did the job, and not to whoever went back" {
  expect blame([call(0, plumber: cast.dean), call(3, plumber: cast.rosa)])
    == [(cast.dean, true), (cast.rosa, false)]
}

test "a callback is dated by its job, and not by the return" {
  expect Ledger([call(4), call(20)], 100, 30).jobs().map(job => (job.day, job.is_called_back))
    == [(4, true), (20, false)]
}

test "of two calls on one day, the one that was written down first gets the callback" {
  (dean, rosa) = (call(5, plumber: cast.dean), call(5, plumber: cast.rosa))
  expect blame([dean, rosa]) == [(cast.dean, true), (cast.rosa, false)]
  expect blame([rosa, dean]) == [(cast.rosa, true), (cast.dean, false)]
}

// A sort that mixes up ties may only do so on a long list.
test "each day keeps its order when the days are jumbled" {
  visits = List.filled_by(90, at => call(2 - at % 3, address: "{at * 37 % 90} Mill Lane"))
  by_day = [0, 1, 2].flat_map(day => visits.filter(visit => visit.day == day))
  expect Ledger(visits, 2, 30).visits == by_day
}
