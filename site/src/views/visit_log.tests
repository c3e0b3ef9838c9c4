import test_tabs { css, open_tab, role, wait }
import ../model

with test_tabs

test "every visit is accounted for" {
  tab = open_tab("/")
  tab.click(role(:tab, "Visits"))
  visits = year.invent(1).filter(visit => visit.day <= 364)
  jobs = model.jobs()
  expect tab.texts(css(".totals li")) == [
    "{(jobs.size - model.callbacks(jobs)).with_commas()} held",
    "{model.callbacks(jobs)} called back",
    "{visits.count(visit => visit.day > 334 and not visit.is_planned)} too recent, left out",
    "{visits.count(visit => visit.is_planned)} planned, left out",
  ]
}

test "an address can be searched for, and opened to show its return" {
  job = model.jobs().first_where(one => one.came_back)?.visit else panic("nothing came back")
  story = year.invent(1).filter(visit => visit.site == job.site)
  gap = story.filter(visit => not visit.is_planned and visit.day > job.day)[0].day - job.day

  tab = open_tab("/")
  tab.click(role(:tab, "Visits"))
  tab.type(css(".details input[type=search]"), "{job.site.address} {year.date_of(job.day)}")
  wait(1s)
  cells = tab.texts(css(".details tbody tr > *"))
  expect cells[..2] == [job.site.address, job.site.fixture.label]
  expect cells[3..] == [
    job.kind.job_type.label,
    job.plumber.first_name,
    job.missing?.label else "",
    "Called back",
    "{gap}",
  ]

  tab.click(job.site.address)
  expect tab.count(css(".history li")) == story.size
  expect tab.has_text(css(".history"), "after {job.plumber.first_name}’s job")
  expect tab.count(css(".history li:not(.follows-on)"))
    == tab.count(css(".history li", showing: "A new call."))
  tab.press("escape")
  expect tab.count(css(".history")) == 0
}
