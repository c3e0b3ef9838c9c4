import test_tabs { css, open_tab, wait }
import ../helpers { slider }
import ../model
import ./plot { expect_plot_of }

with test_tabs

test "the period and the date decide which jobs and returns count" {
  tab = open_tab("/")
  tab.click("90 days")
  expect_plot_of(tab, model.jobs(period: 90))
  tab.type(slider, "150")
  expect tab.is_visible("Up to May 31")
  expect_plot_of(tab, model.jobs(today: 150, period: 90))
  tab.type(slider, "89")
  expect tab.is_visible("No job has had its full callback period yet.")
}

test "another year keeps the choices, and the first can be had back" {
  tab = open_tab("/")
  tab.click("Nothing missing")
  tab.click("Invent another year")
  expect_plot_of(tab, model.stocked(model.jobs(sample: 2)), all: model.jobs(sample: 2))
  tab.click("Back to the first")
  expect_plot_of(tab, model.stocked(model.jobs()), all: model.jobs())
}

test "a replay runs to the year's end and stops" {
  tab = open_tab("/")
  tab.click("Replay the year")
  expect tab.is_visible("Up to Feb 10")
  wait(20s)
  expect tab.is_visible("Up to Dec 31") and tab.is_visible("Replay the year")
}

test "a replay can be paused, resumed and taken over by the slider" {
  tab = open_tab("/")
  tab.click("Replay the year")
  wait(1200ms)
  tab.click("Pause")
  wait(5s)
  expect tab.texts(css(".today")) == ["Up to Mar 2"]

  tab.click("Play on")
  wait(700ms)
  expect tab.texts(css(".today")) == ["Up to Mar 12"]
  tab.type(slider, "31")
  wait(5s)
  expect tab.texts(css(".today")) == ["Up to Feb 1"]
}
