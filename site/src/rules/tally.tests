fn verdict_on(jobs: Size, callbacks: Size, expected: Size) -> Verdict {
  Tally { jobs, callbacks, expected_millionths: expected * one_callback }.verdict()
}

test "however bad they look, 29 jobs are too few to flag" {
  expect verdict_on(0, 0, 0) == :too_few
  expect verdict_on(29, 29, 1) == :too_few
  expect verdict_on(29, 0, 20) == :too_few
  expect verdict_on(30, 29, 1) == :above
}

test "however good they look, 29 jobs are too few to praise" {
  expect verdict_on(29, 0, 20) == :too_few
  expect verdict_on(30, 0, 20) == :below
}

test "with 16 expected, anything from 8 to 25 is luck" {
  expect verdict_on(200, 7, 16) == :below
  expect verdict_on(200, each(8..=25), 16) == :as_expected
  expect verdict_on(200, 26, 16) == :above
  expect luck_range(16.0) == (8.0, 25.0)
}

test "a clean record isn't praised when few callbacks were expected anyway" {
  expect verdict_on(50, 0, 4) == :as_expected
  expect verdict_on(50, 0, 5) == :below
}

test "the range that's drawn agrees with the verdict" {
  for quarters in 0..400 {
    for callbacks in 0..130 {
      tally = Tally { jobs: 500, callbacks, expected_millionths: quarters * 250_000 }
      (low, high) = luck_range(tally.expected())
      expect (tally.verdict() == :above) == (F64(callbacks) > high)
      expect (tally.verdict() == :below) == (F64(callbacks) < low)
    }
  }
}

test "the ranking's figures are callbacks for each job, and for each one expected" {
  tally = Tally { jobs: 40, callbacks: 10, expected_millionths: 8_000_000 }
  expect (tally.rate(), tally.ratio()) == (0.25, 1.25)
}

test "a clean record on jobs that never come back is just what was expected" {
  expect Tally { jobs: 40, callbacks: 0, expected_millionths: 0 }.ratio() == 1.0
}
