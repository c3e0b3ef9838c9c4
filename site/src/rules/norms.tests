import ./examples { batch, easy, hard }
import ../sample/cast

test "hard jobs are expected to bring more callbacks than easy ones" {
  // Hard jobs come back 30 times in 100, and easy ones 10 times in 100.
  rosa = batch(cast.rosa, hard, 80, 20) + batch(cast.rosa, easy, 20, 0)
  dean = batch(cast.dean, hard, 20, 10) + batch(cast.dean, easy, 80, 10)
  norms = Norms(rosa + dean)
  expect norms.tally(rosa) == Tally { jobs: 100, callbacks: 20, expected_millionths: 26_000_000 }
  expect norms.tally(dean) == Tally { jobs: 100, callbacks: 20, expected_millionths: 14_000_000 }
}

test "a plumber is compared with the others on each kind of which they did 30" {
  rosa = batch(cast.rosa, hard, 70, each(0..=70))
  others =
    batch(cast.dean, hard, 20, 10) + batch(cast.june, hard, 10, 5) + batch(cast.dean, easy, 29, 0)
  faucets = batch(cast.rosa, easy, 21, 10)
  norms = Norms.of_others(rosa + faucets + others)
  expect norms.tally(rosa).expected() == 35.0
  expect norms.tally(faucets).expected() == 4.2
}

test "the same job in an older building is a different kind" {
  old_faucets = batch(cast.rosa, Kind { ..easy, age: :prewar }, 10, 5)
  expect Norms(old_faucets + batch(cast.dean, easy, 90, 0)).tally(old_faucets).expected() == 5.0
}

test "jobs with nothing to compare them to show no gap" {
  expect Norms([]).tally(batch(cast.rosa, hard, 40, 9)).excess() == 0.0
}

test "over the whole team, expected callbacks add up to the actual ones" (jobs: List<Job>) {
  expect Norms(jobs).tally(jobs).excess().abs() <= F64(jobs.size) / 1_000_000.0
}
