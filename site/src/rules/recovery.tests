import ../sample/cast
import ./examples { batch, easy, hard }
import ./visit { Kind }

fn mended(earlier: [Job], since: [Job], others: [Job]) -> List<Plumber> {
  back_on_track(earlier, since, Norms.of_others(earlier + since + others), cast.firm)
}

test "being back on track takes a flag before, and 30 jobs with no extra callback since" {
  (bad, others) = (batch(cast.dean, easy, 40, 12), batch(cast.june, easy, 100, 10))
  expect mended(bad, batch(cast.dean, easy, 30, 3), others) == [cast.dean]
  expect mended(bad, batch(cast.dean, easy, 30, 4), others).is_empty()
  expect mended(bad, batch(cast.dean, easy, each(0, 29), 0), others).is_empty()

  // Neither of these was ever flagged.
  unflagged = each(batch(cast.dean, easy, 40, 9), batch(cast.dean, easy, 29, 29))
  expect mended(unflagged, batch(cast.dean, easy, 30, 0), others).is_empty()
}

test "exactly the expected callbacks are on track, though a third is rounded down" {
  (bad, others) = (batch(cast.dean, easy, 40, 40), batch(cast.june, easy, 30, 10))
  expect mended(bad, batch(cast.dean, easy, 30, 10), others) == [cast.dean]
  expect mended(bad, batch(cast.dean, easy, 31, 11), others).is_empty()
}

test "jobs since can be compared once the others together did 30 of their type and age" {
  (bad, since) = (batch(cast.dean, easy, 40, 12), batch(cast.dean, hard, 30, 0))
  others = batch(cast.june, easy, 100, 10) + batch(cast.june, hard, 20, 2)
  newer = Kind { ..hard, age: :modern }
  expect mended(bad, since, others + batch(cast.walt, hard, 10, 1)) == [cast.dean]
  expect mended(bad, since, others + batch(cast.walt, hard, 9, 1)).is_empty()
  expect mended(bad, since, others + batch(cast.walt, newer, 10, 1)).is_empty()
}

test "good comparable jobs don't make up for extra callbacks on the rest" {
  earlier = batch(cast.dean, easy, 40, 20) + batch(cast.dean, hard, 10, 0)
  since = batch(cast.dean, easy, 30, 3) + batch(cast.dean, hard, 10, 1)
  expect mended(earlier, since, batch(cast.june, easy, 100, 10)).is_empty()
  expect mended(earlier, since[..30], batch(cast.june, easy, 100, 10)) == [cast.dean]
}

test "those who are back on track are in the roster's order" {
  earlier = batch(cast.omar, easy, 40, 30) + batch(cast.dean, easy, 40, 20)
  since = batch(cast.omar, easy, 40, 0) + batch(cast.dean, easy, 40, 2)
  expect mended(earlier, since, batch(cast.june, easy, 500, 25)) == [cast.dean, cast.omar]
}
