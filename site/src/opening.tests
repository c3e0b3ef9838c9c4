import test_tabs { css, open_tab, role, wait }
import ./file/examples { calls }
import ./helpers { choices_in, choose_file, slider, tab_showing, table_rows }

with test_tabs

test "a file is shown in place of the invented year" {
  tab = tab_showing(calls)
  expect tab.texts(css(".sample > *"))
    == ["calls.csv", "Read 8 rows: 6 visits, 1 repeated, 1 booked ahead."]
  expect tab.is_visible("Up to Feb 10, 2026")
  expect choices_in(tab, "Job type") == ["Pumps", "Toilets"]
  expect choices_in(tab, "Building age")
    == ["Before 1940", "1940–1969", "1970–1999", "Since 2000", "Unknown"]
  expect choices_in(tab, "Missing part") == ["Float switch", "Nothing missing"]
  expect table_rows(tab) == [
    ["Ana Diaz", "Too few jobs", "2", "0.0%", "0", "0.0", "0.0"],
    ["Sam Lee", "Too few jobs", "1", "100.0%", "1", "1.0", "0.0"],
    ["Sam Ortiz", "Too few jobs", "0", "–", "0", "0.0", "0.0"],
  ]

  tab.click(role(:tab, "Visits"))
  expect tab.texts(css(".totals b")) == ["2", "1", "2", "1"]
  expect table_rows(tab).map(cells => cells.join("|")) == [
    "Flat 2, 9 Oak St|Sump pump|Dec 20, 2025|Pumps|Sam Lee|Float switch|Called back|30",
    "Flat 2, 9 Oak St|Sump pump|Dec 22, 2025|Pumps|Sam Lee||Planned|",
    "4 Elm St|Toilet|Jan 5, 2026|Toilets|Ana||Held|",
    "4 Elm Street|Toilet|Jan 6, 2026|Toilets|Ana||Held|",
    "Flat 2, 9 Oak St|Sump pump|Jan 19, 2026|Pumps|Sam Ortiz||Too recent|",
    "7 Ash Rd|Toilet|Feb 10, 2026|Toilets|Ana||Too recent|",
  ]

  tab.click(css(".details tbody tr:first-child button"))
  expect tab.has_text(css(".history"), "A return, 30 days after Sam Lee’s job of Dec 20, 2025.")
  tab.press("escape")
  tab.type(slider, "0")
  expect tab.is_visible("Up to Dec 20, 2025") and tab.attribute(slider, "max") == "52"
}

test "opening clears the choices, stops a replay, goes to the last date and keeps the period" {
  tab = open_tab("/")
  for label in ["14 days", "Toilets", role(:tab, "Visits"), "Replay the year"] { tab.click(label) }
  tab.type(css(".details input[type=search]"), "Rosa")
  wait(1s)
  choose_file(tab, calls)
  expect tab.count(css(".choice[aria-pressed=true]")) == 0
  expect tab.is_visible("Up to Feb 10, 2026") and tab.is_visible("Replay the records")
  expect tab.texts(css(".totals b")) == ["4", "0", "1", "1"]
  expect table_rows(tab).size == 6
}

test "going back shows all of the first year, with the choices cleared" {
  tab = open_tab("/")
  first = tab.screen()
  tab.click("Invent another year")
  choose_file(tab, calls)
  for label in ["Pumps", "Replay the records", "Back to invented visits"] { tab.click(label) }
  wait(5s)
  expect tab.screen() == first
}

test "a table that's showing takes on the file's columns" {
  tab = open_tab("/")
  tab.click(role(:tab, "Van stock"))
  choose_file(tab, calls)
  expect tab.texts(css(".details th"))[5..] == ["Ana", "Sam Lee", "Sam Ortiz"]
  expect table_rows(tab) == [["Float switch", "Too few jobs", "1", "1", "0.0", "0", "1", "0"]]

  tab.click(role(:tab, "How it works"))
  expect tab.texts(css(".details th")).last() == "Unknown"
  tab.click("Back to invented visits")
  expect tab.texts(css(".details th")).last() == "Since 2000"
}
