import random
import ../sample/cast
import ./examples { batch, easy, hard, score_of, scores_of }
import ./tally { Tally }

test "the best plumber has the worst jobs and the worst raw rate, and comes first" {
  jobs = batch(cast.rosa, hard, 200, 50)
    + batch(cast.dean, hard, 50, 35)
    + batch(cast.dean, easy, 150, 6)
    + batch(cast.june, easy, 100, 4)
  places = standings(scores_of(jobs))
  expect places.map(one => (one.score.plumber, one.raw_place, one.fair_place, one.score.verdict))
    == [(cast.rosa, 3, 1, :below), (cast.dean, 2, 3, :above), (cast.june, 1, 2, :as_expected)]
  expect most_underrated(places)?.score.plumber == cast.rosa
}

test "a newcomer with a dreadful start is neither flagged nor ranked" {
  jobs = batch(cast.finn, easy, 29, 29) + batch(cast.june, easy, 500, 5)
  expect score_of(cast.finn, jobs).verdict == :too_few
  expect standings(scores_of(jobs)).map(one => one.score.plumber) == [cast.june]
}

test "thirty jobs earn a place, and a tie goes by the roster" {
  jobs = batch(cast.finn, easy, 30, 3)
    + batch(cast.june, easy, 30, 6)
    + batch(cast.dean, hard, 60, 6)
    + batch(cast.rosa, hard, 30, 6)
  places = standings(scores_of(jobs))
  expect places.map(one => (one.score.plumber, one.raw_place, one.fair_place))
    == [(cast.rosa, 3, 3), (cast.dean, 1, 1), (cast.june, 4, 4), (cast.finn, 2, 2)]
}

test "callbacks where the others had none come last, and not level with what was expected" {
  jobs = batch(cast.rosa, easy, 40, 12)
    + batch(cast.dean, easy, 20, 0)
    + batch(cast.june, easy, 20, 0)
    + batch(cast.walt, hard, 40, 30)
    + batch(cast.ines, hard, 40, 10)
  places = standings(scores_of(jobs))
  expect places.map(one => (one.score.plumber, one.fair_place))
    == [(cast.rosa, 3), (cast.walt, 2), (cast.ines, 1)]
}

type Risk = Int where 1 <= it <= 500_000

// With three rates and two risks among ten plumbers, some of them always tie.
test "places follow the exact fractions, and every tie goes by the roster" (seed: u32, risk: Risk) {
  var rng = random.new(seed)
  all = cast.firm.plumbers.map(plumber => {
    tens = rng.between(3, 150)
    tally = Tally {
      jobs: 10 * tens,
      callbacks: tens * rng.between(1, 3),
      expected_millionths: 10 * tens * risk * rng.between(1, 2),
    }

    Score(plumber, tally)
  })

  places = standings(all)
  for at, earlier in places {
    for later in places[at + 1..] {
      (a, b) = (earlier.score.tally, later.score.tally)
      expect (earlier.raw_place < later.raw_place) == (a.callbacks * b.jobs <= b.callbacks * a.jobs)
      expect (earlier.fair_place < later.fair_place)
        == (a.callbacks * b.expected_millionths <= b.callbacks * a.expected_millionths)
    }
  }
}

test "with no jobs, nobody is judged" {
  expect standings(scores_of([])).is_empty()
  expect most_underrated([]) is none
}

test "of two who rise equally far, the first on the roster is the most underrated" {
  jobs = batch(cast.ines, hard, 100, 10)
    + batch(cast.june, hard, 100, 12)
    + batch(cast.dean, hard, 100, 68)
    + batch(cast.walt, easy, 100, 5)
  places = standings(scores_of(jobs))
  expect places.map(one => (one.score.plumber, one.raw_place, one.fair_place, one.score.verdict))
    == [
      (cast.dean, 4, 4, :above),
      (cast.june, 3, 2, :below),
      (cast.walt, 1, 3, :as_expected),
      (cast.ines, 2, 1, :below),
    ]
  expect most_underrated(places)?.score.plumber == cast.june
  expect praise(scores_of(jobs)).others == [cast.ines]
}
