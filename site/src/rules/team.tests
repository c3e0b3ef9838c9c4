import random
import ./examples { batch, easy, hard }
import ./visit { Kind }

fn score_of(plumber: Plumber, jobs: [Job]) -> Score {
  scores(jobs, Norms.of_others(jobs))[Int(plumber)]
}

fn support_of(plumber: Plumber, jobs: [Job]) -> Support {
  support_for(score_of(plumber, jobs), jobs, Norms.of_others(jobs))
}

test "the best plumber has the worst jobs and the worst raw rate, and comes first" {
  jobs = batch(:rosa, hard, 200, 50)
    + batch(:dean, hard, 50, 35)
    + batch(:dean, easy, 150, 6)
    + batch(:june, easy, 100, 4)
  places = standings(scores(jobs, Norms.of_others(jobs)))
  expect places.map(one => (one.score.plumber, one.raw_place, one.fair_place, one.score.verdict))
    == [(:rosa, 3, 1, :below), (:dean, 2, 3, :above), (:june, 1, 2, :as_expected)]
  expect most_underrated(places)?.score.plumber == :rosa
}

test "30 jobs by the others are a yardstick, and 29 aren't" {
  dean = batch(:dean, easy, 40, 12) + batch(:june, easy, 20, 3)
  enough = score_of(:dean, dean + batch(:walt, easy, 10, 0))
  expect (enough.tally.expected().to_fixed(1), enough.verdict) == ("4.0", :above)
  too_few = score_of(:dean, dean + batch(:walt, easy, 9, 0))
  expect (too_few.tally.expected().to_fixed(1), too_few.verdict) == ("8.7", :as_expected)
}

test "a newcomer with a dreadful start is neither flagged nor ranked" {
  jobs = batch(:finn, easy, 29, 29) + batch(:june, easy, 500, 5)
  expect score_of(:finn, jobs).verdict == :too_few
  expect standings(scores(jobs, Norms.of_others(jobs))).map(one => one.score.plumber) == [:june]
}

test "thirty jobs earn a place, and a tie goes by the roster" {
  jobs = batch(:finn, easy, 30, 3)
    + batch(:june, easy, 30, 6)
    + batch(:dean, hard, 60, 6)
    + batch(:rosa, hard, 30, 6)
  places = standings(scores(jobs, Norms.of_others(jobs)))
  expect places.map(one => (one.score.plumber, one.raw_place, one.fair_place))
    == [(:rosa, 3, 3), (:dean, 1, 1), (:june, 4, 4), (:finn, 2, 2)]
}

test "callbacks where the others had none come last, and not level with what was expected" {
  jobs = batch(:rosa, easy, 40, 12)
    + batch(:dean, easy, 20, 0)
    + batch(:june, easy, 20, 0)
    + batch(:walt, hard, 40, 30)
    + batch(:ines, hard, 40, 10)
  places = standings(scores(jobs, Norms.of_others(jobs)))
  expect places.map(one => (one.score.plumber, one.fair_place))
    == [(:rosa, 3), (:walt, 2), (:ines, 1)]
}

type Risk = Int where 1 <= it <= 500_000

// With three rates and two risks among ten plumbers, some of them always tie.
test "places follow the exact fractions, and every tie goes by the roster" (seed: u32, risk: Risk) {
  var rng = random.new(seed)
  all = Plumber.all.map(plumber => {
    tens = rng.between(3, 150)
    tally = Tally {
      jobs: 10 * tens,
      callbacks: tens * rng.between(1, 3),
      expected_millionths: 10 * tens * risk * rng.between(1, 2),
    }

    Score { plumber, tally, verdict: tally.verdict() }
  })

  places = standings(all)
  for at, earlier in places {
    for later in places[at + 1..] {
      (a, b) = (earlier.score.tally, later.score.tally)
      expect (earlier.raw_place < later.raw_place) == (a.callbacks * b.jobs <= b.callbacks * a.jobs)
      expect (earlier.fair_place < later.fair_place)
        == (a.callbacks * b.expected_millionths <= b.callbacks * a.expected_millionths)
    }
  }
}

test "with no jobs, nobody is judged" {
  expect standings(scores([], Norms.of_others([]))).is_empty()
  expect most_underrated([]) is none
}

test "a gap on jobs with a part missing is put down to the van" {
  jobs = batch(:omar, easy, 100, 5)
    + batch(:omar, easy, 60, 30, missing: :cartridge)
    + batch(:june, easy, 340, 15)
  expect support_of(:omar, jobs)
    == :restock(Tally { jobs: 60, callbacks: 30, expected_millionths: 60 * (15_000_000 / 340) }, [
      Lack { part: :cartridge, times: 60 },
    ])
}

test "on under 30 jobs with a part missing, the van is only checked" {
  others = batch(:omar, easy, 100, 5) + batch(:june, easy, 340, 15)
  expect support_of(:omar, others + batch(:omar, easy, 29, 20, missing: :cartridge))
    is :check_van(_, _)
  expect support_of(:omar, others + batch(:omar, easy, 30, 20, missing: :cartridge))
    is :restock(_, _)
}

test "only a flagged plumber's van is to be restocked, and not one that's to be checked" {
  jobs = batch(:carl, easy, 30, 20, missing: :trap)
    + batch(:dean, easy, 30, 20, missing: :cartridge)
    + batch(:omar, easy, 29, 20, missing: :cartridge)
    + batch(:omar, easy, 10, 0)
    + batch(:walt, easy, 30, 20, missing: :wax_ring)
    + batch(:walt, easy, 200, 0)
    + batch(:june, easy, 700, 0)
  usual = Norms.of_others(jobs)
  expect support_of(:omar, jobs) is :check_van(_, _) and score_of(:omar, jobs).verdict == :above
  expect support_of(:walt, jobs) is :restock(_, _) and score_of(:walt, jobs).verdict != :above
  expect vans_to_restock(scores(jobs, usual), jobs, usual) == [:dean, :carl]
}

test "a job type whose gap is down to missing parts gives way to a smaller gap in skill" {
  toilets = Kind { job_type: :toilet, age: :modern }
  jobs = batch(:dean, easy, 40, 0)
    + batch(:dean, easy, 20, 20, missing: :cartridge)
    + batch(:dean, hard, 60, 18)
    + batch(:dean, toilets, 60, 15)
    + [easy, hard, toilets].flat_map(kind => batch(:rosa, kind, 300, 5))
  expect support_of(:dean, jobs) is :coach(Share { job_type: :repipe, .. }, _)
}

test "the van isn't blamed when most of the gap is on jobs that had their parts" {
  jobs = batch(:dean, easy, 100, 50)
    + batch(:dean, easy, 30, 15, missing: :cartridge)
    + batch(:june, easy, 520, 0)
  expect support_of(:dean, jobs) is :coach(_, some(:june))
}

test "a gap on one job type gets a mentor, who has done enough of those jobs" {
  jobs = batch(:dean, hard, 40, 30)
    + batch(:dean, easy, 50, 1)
    + batch(:rosa, hard, 40, 10)
    + batch(:finn, hard, 20, 0)
  repiping = Share {
    job_type: :repipe,
    tally: Tally { jobs: 40, callbacks: 30, expected_millionths: 40 * (10_000_000 / 60) },
  }

  expect support_of(:dean, jobs) == :coach(repiping, :rosa)
}

test "no job type is blamed on only a few jobs" {
  jobs = batch(:dean, hard, 20, 15)
    + batch(:dean, easy, 20, 15)
    + batch(:rosa, hard, 200, 10)
    + batch(:rosa, easy, 200, 10)
  expect support_of(:dean, jobs) == :review
}

test "of two weak job types the costlier is blamed, and the mentor saved the most on it" {
  jobs = batch(:dean, easy, 100, 30)
    + batch(:dean, hard, 100, 80)
    + batch(:rosa, easy, 300, 10)
    + batch(:rosa, hard, 30, 0)
    + batch(:ines, hard, 170, 40)
  expect support_of(:dean, jobs) is :coach(Share { job_type: :repipe, .. }, some(:ines))
}

// Against the whole team's rate, Ines would have saved 12 and Rosa 10. Against the others' it's
// 13.3 and 20.
test "a mentor's saving is measured against their own yardstick" {
  jobs = batch(:dean, easy, 160, 70) + batch(:ines, easy, 40, 0) + batch(:rosa, easy, 200, 50)
  expect support_of(:dean, jobs) is :coach(_, some(:rosa))
}

test "there's no mentor until someone better has done 30 of those jobs" {
  dean = batch(:dean, hard, 30, 30)
  expect support_of(:dean, dean + batch(:rosa, hard, 29, 0)) is :coach(_, none)
  expect support_of(:dean, dean + batch(:rosa, hard, 30, 0)) is :coach(_, some(:rosa))
}

test "of two job types or two mentors that tie, the first in its list is named" {
  jobs = [hard, easy].flat_map(
    kind => batch(:dean, kind, 50, 30) + batch(:ines, kind, 50, 0) + batch(:june, kind, 50, 0)
  )
  expect support_of(:dean, jobs) is :coach(Share { job_type: :faucet, .. }, some(:june))
}

test "of two who rise equally far, the first on the roster is the most underrated" {
  jobs = batch(:ines, hard, 100, 10)
    + batch(:june, hard, 100, 12)
    + batch(:dean, hard, 100, 68)
    + batch(:walt, easy, 100, 5)
  places = standings(scores(jobs, Norms.of_others(jobs)))
  expect places.map(one => (one.score.plumber, one.raw_place, one.fair_place, one.score.verdict))
    == [
      (:dean, 4, 4, :above), (:june, 3, 2, :below), (:walt, 1, 3, :as_expected),
      (:ines, 2, 1, :below),
    ]
  expect most_underrated(places)?.score.plumber == :june
  expect praise(scores(jobs, Norms.of_others(jobs))).others == [:ines]
}
