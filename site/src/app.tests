import test_tabs { css, open_tab, role }
import ./file/examples
import ./helpers { choose_file, count_from, slider, tab_showing }

with test_tabs

test "every tab and a profile fit a phone" {
  set_time_limit(120s)
  tab = open_tab("/")
  tab.resize(360, 800)
  for topic in ["Van stock", "Visits", "How it works", "Plumbers"] {
    tab.click(role(:tab, topic))
    expect not tab.overflows_horizontally(css("html"))
  }

  tab.click("Rosa Marin")
  expect not tab.overflows_horizontally(css(".profile"))
}

// The first screen's cards are the wordier, since they list a van's parts and a second plumber.
test "the choices stay under the pointer when the cards' words change" {
  set_time_limit(120s)
  tab = open_tab("/")
  for width in [1440, 1280, 1100, 900, 360] {
    tab.resize(width, 900)
    height = tab.bounding_box(css(".findings")).height
    tab.click("Water heaters")
    expect tab.bounding_box(css(".findings")).height == height
    tab.click("Water heaters")
  }
}

test "a file at every limit is all there, and fits a phone even with long names" {
  set_time_limit(240s)
  long = "Featherstonehaugh".repeat(4)
  text = examples.largest()
    .replace("Ana Featherstone", "Ana {long}")
    .replace("work 2,", "{long},")
    .replace("no. 2,", "{long},")
    .replace("First Street", long)
  tab = open_tab("/")
  tab.resize(360, 800)
  choose_file(tab, text, name: "{long}.csv")
  expect tab.bounding_box(slider).width > 250.0
  expect tab.is_visible("Read 50,000 rows: 50,000 visits, 0 repeated, 0 booked ahead.")
  expect (tab.count(css(".run")), tab.count(css(".choice"))) == (30, 20 + 5 + 61)
  for (topic, rows) in [("Van stock", 60), ("Visits", 25), ("How it works", 20), ("Plumbers", 30)] {
    tab.click(role(:tab, topic))
    expect tab.count(css(".details tbody tr")) == rows
    expect not tab.overflows_horizontally(css("html"))
  }

  // No name in the ranking runs into a pipe, or out of the drawing.
  (drawing, pipe) = (tab.bounding_box(css(".league")), tab.bounding_boxes(css(".bore"))[0])
  for name in tab.bounding_boxes(css(".run .name")) {
    expect drawing.x - 1.0 <= name.x and name.x + name.width <= drawing.x + drawing.width + 1.0
    expect name.x + name.width < pipe.x or name.x > pipe.x + pipe.width
  }

  tab.type(count_from, "2023-07-01")
  expect tab.is_visible("All work · from Jul 1, 2023 · 24,012 jobs")
  tab.click("Ana {long}")
  expect not tab.overflows_horizontally(css(".profile"))
}

test "a large firm's cards, choices and ranking leave the plot in sight" {
  set_time_limit(120s)
  tab = tab_showing(examples.largest(rows: 8_000))
  tab.resize(1440, 900)
  height = tab.bounding_box(css(".findings")).height
  expect height < 300.0 and tab.bounding_box(css(".explorer")).height < 800.0
  tab.click("Kind of work 1")
  expect tab.bounding_box(css(".findings")).height == height
}

test "random clicking never breaks the page" {
  set_time_limit(120s)
  open_tab("/").run_random_steps(60)
}

test "random clicking never breaks the page with a file open" {
  set_time_limit(120s)
  tab_showing(examples.calls).run_random_steps(40)
}
