import test_tabs { css, open_tab, role }

with test_tabs

test "every tab and a profile fit a phone" {
  set_time_limit(120s)
  tab = open_tab("/")
  tab.resize(360, 800)
  for topic in ["Van stock", "Visits", "How it works", "Plumbers"] {
    tab.click(role(:tab, topic))
    expect not tab.overflows_horizontally(css("html"))
  }

  tab.click("Rosa Marin")
  expect not tab.overflows_horizontally(css(".profile"))
}

test "random clicking never breaks the page" {
  set_time_limit(120s)
  open_tab("/").run_random_steps(60)
}
