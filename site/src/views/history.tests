import messages
import ../sample/cast
import ../sample/year
import ../rules/examples { call, planned }

with Intl = messages.English {}

test "a history says why each visit was made, and what came of it" {
  books = Ledger([call(0, plumber: cast.dean), planned(2), call(9), call(80), call(81)], 100, 30)
  expect List.filled_by(
    5,
    at => "{reason_for(books, year.span, at)} {consequence_of(books, year.span, at)}",
  )
    == [
      "A new call. It came back, which counts as a callback for Dean.",
      "A planned second visit. It never counts.",
      "A return, 9 days after Dean’s job of Jan 1. It held for the full 30 days.",
      "A new call. It isn’t counted as a job until Apr 21.",
      "A return, 1 day after Rosa’s job of Mar 22. It isn’t counted as a job until Apr 22.",
    ]
}
