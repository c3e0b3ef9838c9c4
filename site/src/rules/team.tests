import ../sample/cast
import ./examples { batch, easy, score_of }

test "30 jobs by the others are a yardstick, and 29 aren't" {
  dean = batch(cast.dean, easy, 40, 12) + batch(cast.june, easy, 20, 3)
  enough = score_of(cast.dean, dean + batch(cast.walt, easy, 10, 0))
  expect (enough.tally.expected().to_fixed(1), enough.verdict) == ("4.0", :above)
  too_few = score_of(cast.dean, dean + batch(cast.walt, easy, 9, 0))
  expect (too_few.tally.expected().to_fixed(1), too_few.verdict) == ("8.7", :as_expected)
}
