import test_tabs { css, open_tab, role }

with test_tabs

test "every tab and a profile fit a phone" {
  set_time_limit(120s)
  tab = open_tab("/")
  tab.resize(360, 800)
  for topic in ["Van stock", "Visits", "How it works", "Plumbers"] {
    tab.click(role(:tab, topic))
    expect not tab.overflows_horizontally(css("html"))
  }

  tab.click("Rosa Marin")
  expect not tab.overflows_horizontally(css(".profile"))
}

// The first screen's cards are the wordier, since they list a van's parts and a second plumber.
test "the choices stay under the pointer when the cards' words change" {
  set_time_limit(120s)
  tab = open_tab("/")
  for width in [1440, 1280, 1100, 900, 360] {
    tab.resize(width, 900)
    height = tab.bounding_box(css(".findings")).height
    tab.click("Water heaters")
    expect tab.bounding_box(css(".findings")).height == height
    tab.click("Water heaters")
  }
}

test "random clicking never breaks the page" {
  set_time_limit(120s)
  open_tab("/").run_random_steps(60)
}
