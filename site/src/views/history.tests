import messages
import test_tabs { css, open_tab, role, wait }
import time
import ../file/examples as files { file_of }
import ../helpers { tab_showing }
import ../sample/cast
import ../sample/year
import ../rules/examples { call, planned }

test "a history says why each visit was made, and what came of it" with Intl = messages.English {} {
  books = Ledger([call(0, plumber: cast.dean), planned(2), call(9), call(80), call(81)], 100, 30)
  expect List.filled_by(
    5,
    at => "{reason_for(books, year.span, at)} {consequence_of(books, year.span, at)}",
  )
    == [
      "A new call. It came back, which counts as a callback for Dean.",
      "A planned second visit. It never counts.",
      "A return, 9 days after Dean’s job of Jan 1. It held for the full 30 days.",
      "A new call. It isn’t counted as a job until Apr 21.",
      "A return, 1 day after Rosa’s job of Mar 22. It isn’t counted as a job until Apr 22.",
    ]
}

test "the history of a fixture with hundreds of visits is drawn as it's scrolled" with test_tabs {
  set_time_limit(120s)
  start = time.Date { year: 2021, month: 1, day: 1 }
  tab = tab_showing(
    file_of(List.filled_by(900, at => "{start.plus_days(at) else start},a,b,c,Ana"))
  )
  tab.click(role(:tab, "Visits"))
  tab.click(css(".details tbody tr:first-child button"))
  expect tab.bounding_box(css(".history")).height > 0.0 and tab.count(css(".history li b")) < 100
  expect tab.has_text(css(".history"), "A return, 1 day after Ana’s job of Jan 1, 2021.")
  tab.scroll_by(css(".history"), 0.0, 200_000.0)
  wait(1s)
  expect tab.has_text(css(".history"), "Jun 19, 2023 · Ana")
}

test "opening an address stops a replay, and closing it doesn't start it again" with test_tabs {
  tab = open_tab("/")
  tab.click(role(:tab, "Visits"))
  tab.click("Replay the year")
  tab.click(css(".details tbody tr:first-child button"))
  tab.click("Close the history")
  wait(5s)
  expect tab.is_visible("Up to Feb 10") and tab.is_visible("Play on")
}
