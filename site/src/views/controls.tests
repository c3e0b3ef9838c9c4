import test_tabs { css, open_tab, wait }
import ../file/examples { calls, file_of, headings, january, work }
import ../helpers { choices_in, choose_file, count_from, slider, tab_showing, table_rows }
import ../model
import ./plot { expect_plot_of }

with test_tabs

test "the period and the slider decide which jobs and returns count" {
  tab = open_tab("/")
  tab.click("90 days")
  expect_plot_of(tab, model.jobs(period: 90))
  tab.type(slider, "150")
  expect tab.is_visible("Up to May 31")
  expect_plot_of(tab, model.jobs(today: 150, period: 90))
  tab.type(slider, "89")
  expect tab.is_visible("No job has had its full callback period yet.")
}

test "another year keeps the choices, and the first can be had back" {
  tab = open_tab("/")
  tab.click("Nothing missing")
  tab.click("Invent another year")
  expect_plot_of(tab, model.stocked(model.jobs(sample: 2)), all: model.jobs(sample: 2))
  tab.click("Back to the first")
  expect_plot_of(tab, model.stocked(model.jobs()), all: model.jobs())
}

test "a replay runs to the year's end and stops" {
  tab = open_tab("/")
  tab.click("Replay the year")
  expect tab.is_visible("Up to Feb 10")
  wait(20s)
  expect tab.is_visible("Up to Dec 31") and tab.is_visible("Replay the year")
}

test "a replay can be paused, resumed and taken over by the slider" {
  tab = open_tab("/")
  tab.click("Replay the year")
  wait(1200ms)
  tab.click("Pause")
  wait(5s)
  expect tab.texts(css(".today")) == ["Up to Mar 2"]

  tab.click("Play on")
  wait(700ms)
  expect tab.texts(css(".today")) == ["Up to Mar 12"]
  tab.type(slider, "31")
  wait(5s)
  expect tab.texts(css(".today")) == ["Up to Feb 1"]
}

test "a replay stays within the records, however short they are" {
  tab = tab_showing(calls)
  tab.click("Replay the records")
  expect tab.is_visible("Up to Jan 29, 2026")
  wait(5s)
  tab.click("90 days")
  tab.click("Replay the records")
  expect tab.is_visible("Up to Dec 20, 2025")
  wait(5s)
  expect tab.is_visible("Up to Feb 10, 2026") and tab.is_visible("Replay the records")

  choose_file(tab, file_of(["2026-03-02,a,b,c,d,1999"]))
  tab.click("Replay the records")
  wait(1s)
  expect tab.is_visible("Up to Mar 2") and tab.is_visible("Replay the records")
  expect tab.is_visible("Read 1 row: 1 visit, 0 repeated, 0 booked ahead.")
  expect not choices_in(tab, "Building age").has("Unknown")
}

test "the slider's thumb follows the records, when they get longer or shorter" {
  set_time_limit(120s)
  tab = tab_showing(file_of(["2021-01-01,a,b,c,d", "2026-01-04,a,b,c,d"]))

  // Measuring moves the test to Chromium, which holds a slider's value within its range.
  expect tab.bounding_box(slider).width > 0.0 and tab.value(slider) == "1829"
  choose_file(tab, calls)
  expect tab.value(slider) == "52"
  tab.click("Back to invented visits")
  expect tab.value(slider) == "364"
}

test "an invented year can be downloaded, whatever is chosen, and opened again" {
  set_time_limit(120s)
  tab = open_tab("/")
  rows = table_rows(tab)
  tab.click("Blocked drains")
  tab.click("Download visits")
  saved = tab.downloads()[0]
  expect saved.name == "visits-to-2026-12-31.csv" and saved.text().lines().size == 1 + 6_709

  choose_file(tab, saved.body)
  expect tab.is_visible("Read 6,709 rows: 6,709 visits, 0 repeated, 0 booked ahead.")
  expect tab.is_visible("All work · 5,675 jobs") and tab.is_visible("Up to Dec 31")
  expect table_rows(tab) == rows
  expect (rows[9][0], rows[9][4], rows[9][5]) == ("Rosa Marin", "72", "129.6")
  expect (rows[0][0], rows[0][4], rows[0][5]) == ("Dean Whitlock", "113", "68.8")
  expect tab.texts(css(".load p"))[2] == "Thermocouple: June and Omar"

  tab.click("Back to invented visits")
  expect tab.texts(css(".load p"))[2] == "Thermocouple: Omar and June"
}

test "a download stops at the slider's date, with the outcomes as they stood" {
  tab = tab_showing(calls)
  for label in ["14 days", "Toilets"] { tab.click(label) }
  tab.type(slider, "16")
  tab.click("Download visits")
  expect tab.downloads()[0].text().lines().map(line => "{line.cut_last(',').1 else ""}")
    == ["Outcome", "Held", "Planned", "Too recent"]
}

test "a download is named for the slider's date, and has the visits before the date to count from" {
  tab = tab_showing(january(more: work("Sam Lee", "Pumps", "2026-03", 2, 40, 4)))
  tab.type(count_from, "2026-03-01")
  tab.type(slider, "85")
  tab.click("Download visits")
  saved = tab.downloads()[0]
  text = saved.text()
  expect saved.name == "visits-to-2026-03-31.csv"
  expect text.lines()[0].ends_with("{headings},Outcome") and text.lines().size == 1 + 151
}
