import test_tabs { css, open_tab, wait }
import ../model
import ../rules/visit { JobType }

with test_tabs

test "a dot opens that plumber's figures, split by job type" {
  tab = open_tab("/")
  tab.click(css(".marker[data-plumber=dean]"))
  jobs = model.jobs()
  own = model.by_plumber(:dean, jobs)
  expect tab.texts(css(".profile dd"))
    == ["{own.size}", "{model.callbacks(own)}", model.expected(own, jobs).to_fixed(1)]

  by_type = JobType.all.map(job_type => own.filter(job => job.visit.kind.job_type == job_type))
  expect tab.texts(css(".mix .counts"))
    == by_type.map(done => "{model.callbacks(done)} vs {model.expected(done, jobs).to_fixed(1)}")

  // Blocked drains come first, and have the longest bar.
  (actual, expected) = (model.callbacks(by_type[0]), model.expected(by_type[0], jobs))
  mark = tab.attribute(css(".mix li:first-child .expected"), "style") else ""
  bar = tab.attribute(css(".mix li:first-child .actual"), "style") else ""
  expect bar.contains("100%") and mark.contains(" {(100.0 * expected / F64(actual)).to_fixed(0)}%")
  expect tab.texts(css(".reading")) == [
    "Pair with Ines on blocked drains. Those jobs brought {actual} callbacks against {expected.to_fixed(1)} expected.",
  ]
}

test "a profile lists the chosen jobs that came back, and each opens its history" {
  tab = open_tab("/")
  tab.click("Water heaters")
  tab.click("Omar Haddad")
  failed = model.by_plumber(:omar, model.jobs())
    .filter(job => job.came_back and job.visit.kind.job_type == :heater)
  expect tab.texts(css(".profile tbody button")).sorted()
    == failed.map(job => job.visit.site.address).sorted()

  tab.click(css(".profile tbody tr:first-child button"))
  expect tab.has_text(css(".history"), "counts as a callback for Omar")
  tab.press("escape")
  expect tab.count(css(".history")) == 0 and tab.count(css(".profile")) == 1
  tab.click("Close the profile")
  expect tab.count(css(".profile")) == 0
}

test "the keyboard opens a dot, and the newcomer gets no verdict" {
  tab = open_tab("/")
  tab.press_in(css(".marker[data-plumber=finn]"), "enter")
  expect tab.texts(css(".reading")) == ["Nobody is judged on under 30 jobs, however they went."]
}

test "a profile stops a replay, and copes with a plumber who has no jobs yet" {
  tab = open_tab("/")
  tab.click("Replay the year")
  tab.click("Finn Doyle")
  wait(30s)
  expect tab.texts(css(".profile dd")) == ["0", "0", "0.0"]
}
