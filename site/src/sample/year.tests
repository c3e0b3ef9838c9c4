import ../rules/ledger { Ledger }
import ../rules/norms { Norms }
import ../rules/ranking
import ../rules/team
import ../rules/vans

test "a sample is the same each time, and differs from the next" {
  expect invent(2) == invent(2)
  expect invent(2) != invent(3)
}

test "the firm lists every name and age in a sample" {
  for visit in invent(each(1..=3)) {
    expect cast.firm.plumbers.has(visit.plumber) and cast.firm.job_types.has(visit.kind.job_type)
    expect cast.firm.ages.has(visit.kind.age)
    if visit.missing is some(part) { expect cast.firm.parts.has(part) }
  }
}

test "the rules find the habits that were planted in the first sample" {
  jobs = Ledger(invent(1), last_day, 30).jobs()
  scores = team.scores(jobs, Norms.of_others(jobs), cast.firm)
  ace = ranking.most_underrated(ranking.standings(scores)) else panic("nobody is underrated")
  expect (ace.score.plumber, ace.raw_place, ace.fair_place) == (cast.rosa, 9, 1)
  expect scores.filter(one => one.verdict == :above).map(one => one.plumber)
    == [cast.dean, cast.omar]
  expect scores.filter(one => one.verdict == :too_few).map(one => one.plumber) == [cast.finn]

  costly = vans.shortages(jobs, jobs, cast.firm).filter(one => not one.vans_to_load.is_empty())
  expect costly.map(one => one.part) == [cast.cartridge, cast.coupling, cast.thermocouple]
}
