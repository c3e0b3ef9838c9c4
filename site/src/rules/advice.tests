import ../sample/cast
import ./examples { batch, easy, hard, score_of, scores_of }
import ./visit { Kind }

fn support_of(plumber: Plumber, jobs: [Job]) -> Support {
  support_for(score_of(plumber, jobs), jobs, Norms.of_others(jobs), cast.firm)
}

test "a gap on jobs with a part missing is put down to the van" {
  jobs = batch(cast.omar, easy, 100, 5)
    + batch(cast.omar, easy, 60, 30, missing: cast.cartridge)
    + batch(cast.june, easy, 340, 15)
  expect support_of(cast.omar, jobs)
    == :restock(Tally { jobs: 60, callbacks: 30, expected_millionths: 60 * (15_000_000 / 340) }, [
      Lack { part: cast.cartridge, times: 60 },
    ])
}

test "on under 30 jobs with a part missing, the van is only checked" {
  others = batch(cast.omar, easy, 100, 5) + batch(cast.june, easy, 340, 15)
  expect support_of(cast.omar, others + batch(cast.omar, easy, 29, 20, missing: cast.cartridge))
    is :check_van(_, _)
  expect support_of(cast.omar, others + batch(cast.omar, easy, 30, 20, missing: cast.cartridge))
    is :restock(_, _)
}

test "only a flagged plumber's van is to be restocked, and not one that's to be checked" {
  jobs = batch(cast.carl, easy, 30, 20, missing: cast.trap)
    + batch(cast.dean, easy, 30, 20, missing: cast.cartridge)
    + batch(cast.omar, easy, 29, 20, missing: cast.cartridge)
    + batch(cast.omar, easy, 10, 0)
    + batch(cast.walt, easy, 30, 20, missing: cast.wax_ring)
    + batch(cast.walt, easy, 200, 0)
    + batch(cast.june, easy, 700, 0)
  usual = Norms.of_others(jobs)
  expect support_of(cast.omar, jobs) is :check_van(_, _)
    and score_of(cast.omar, jobs).verdict == :above
  expect support_of(cast.walt, jobs) is :restock(_, _)
    and score_of(cast.walt, jobs).verdict != :above
  expect vans_to_restock(scores_of(jobs), jobs, usual, cast.firm) == [cast.dean, cast.carl]
}

test "a job type whose gap is down to missing parts gives way to a smaller gap in skill" {
  toilets = Kind { job_type: cast.toilet, age: :modern }
  jobs = batch(cast.dean, easy, 40, 0)
    + batch(cast.dean, easy, 20, 20, missing: cast.cartridge)
    + batch(cast.dean, hard, 60, 18)
    + batch(cast.dean, toilets, 60, 15)
    + [easy, hard, toilets].flat_map(kind => batch(cast.rosa, kind, 300, 5))
  expect support_of(cast.dean, jobs) is :coach(weakest, _) and weakest.job_type == cast.repipe
}

test "the van isn't blamed when most of the gap is on jobs that had their parts" {
  jobs = batch(cast.dean, easy, 100, 50)
    + batch(cast.dean, easy, 30, 15, missing: cast.cartridge)
    + batch(cast.june, easy, 520, 0)
  expect support_of(cast.dean, jobs) is :coach(_, mentor) and mentor == cast.june
}

test "a gap on one job type gets a mentor, who has done enough of those jobs" {
  jobs = batch(cast.dean, hard, 40, 30)
    + batch(cast.dean, easy, 50, 1)
    + batch(cast.rosa, hard, 40, 10)
    + batch(cast.finn, hard, 20, 0)
  repiping = Share {
    job_type: cast.repipe,
    tally: Tally { jobs: 40, callbacks: 30, expected_millionths: 40 * (10_000_000 / 60) },
  }

  expect support_of(cast.dean, jobs) == :coach(repiping, cast.rosa)
}

test "no job type is blamed on only a few jobs" {
  jobs = batch(cast.dean, hard, 20, 15)
    + batch(cast.dean, easy, 20, 15)
    + batch(cast.rosa, hard, 200, 10)
    + batch(cast.rosa, easy, 200, 10)
  expect support_of(cast.dean, jobs) == :review
}

test "of two weak job types the costlier is blamed, and the mentor saved the most on it" {
  jobs = batch(cast.dean, easy, 100, 30)
    + batch(cast.dean, hard, 100, 80)
    + batch(cast.rosa, easy, 300, 10)
    + batch(cast.rosa, hard, 30, 0)
    + batch(cast.ines, hard, 170, 40)
  expect support_of(cast.dean, jobs) is :coach(weakest, mentor)
    and (weakest.job_type, mentor) == (cast.repipe, some(cast.ines))
}

// Against the whole team's rate, Ines would have saved 12 and Rosa 10. Against the others' it's
// 13.3 and 20.
test "a mentor's saving is measured against their own yardstick" {
  jobs = batch(cast.dean, easy, 160, 70)
    + batch(cast.ines, easy, 40, 0)
    + batch(cast.rosa, easy, 200, 50)
  expect support_of(cast.dean, jobs) is :coach(_, mentor) and mentor == cast.rosa
}

test "there's no mentor until someone better has done 30 of those jobs" {
  dean = batch(cast.dean, hard, 30, 30)
  expect support_of(cast.dean, dean + batch(cast.rosa, hard, 29, 0)) is :coach(_, none)
  expect support_of(cast.dean, dean + batch(cast.rosa, hard, 30, 0)) is :coach(_, mentor)
    and mentor == cast.rosa
}

test "of two job types or two mentors that tie, the first in its list is named" {
  jobs = [hard, easy].flat_map(
    kind => batch(cast.dean, kind, 50, 30)
      + batch(cast.ines, kind, 50, 0)
      + batch(cast.june, kind, 50, 0)
  )
  expect support_of(cast.dean, jobs) is :coach(weakest, mentor)
    and (weakest.job_type, mentor) == (cast.faucet, some(cast.june))
}
