import test_tabs { css, open_tab }
import ../model

with test_tabs

test "the findings name the underrated plumber, those who need support and the parts to load" {
  tab = open_tab("/")
  jobs = model.jobs()
  rosa = model.by_plumber(:rosa, jobs)
  expect (model.rate(rosa).round_to(3), (model.expected(rosa, jobs) / F64(rosa.size)).round_to(3))
    == (0.178, 0.263)
  expect tab.is_visible("Rosa rises from 9th place to 1st")
  expect tab.has_text(
    css(".underrated"),
    "17.8% of Rosa’s jobs came back, but jobs like those normally bring 26.3%.",
  )

  flagged = jobs.filter(job => job.visit.plumber is :dean | :omar)
  expect model.excess(flagged, jobs).round() == 67.0
  expect tab.texts(css(".support strong, .support p")) == [
    "Dean and Omar had about 67 extra callbacks",
    "Dean: Pair with Ines on blocked drains.",
    "Omar: Restock the van.",
  ]

  short = jobs.filter(job => job.visit.missing is some(:cartridge | :coupling | :thermocouple))
  expect model.excess(short, model.stocked(jobs)).round() == 63.0
  expect tab.texts(css(".load strong, .load p")) == [
    "Missing parts cost about 63 callbacks",
    "Mixer cartridge: Dean and Omar",
    "Pipe coupling: Omar",
    "Thermocouple: Omar and June",
  ]
}

test "with nothing missing, Omar's flag goes and Dean's stays" {
  tab = open_tab("/")
  tab.click("Nothing missing")
  expect tab.texts(css(".support b")) == ["Dean:"]
  expect tab.texts(css(".support small")) == ["Nothing missing"]
  expect tab.is_visible("No clear case for any part")
}

test "on a handful of jobs, the findings name nobody" {
  tab = open_tab("/")
  tab.click("Wax ring")
  expect tab.texts(css(".findings strong"))
    == ["Too few jobs to say", "Too few jobs to say", "No clear case for any part"]
}

test "choosing a costly part flags the van that lacks it, even if no other van does" {
  tab = open_tab("/")
  tab.click("Pipe coupling")
  expect tab.texts(css(".support p")) == ["Omar: Restock the van."]

  // The part's cost is still measured against jobs that had their parts, though none is showing.
  jobs = model.jobs()
  cost = model.excess(jobs.filter(job => job.visit.missing == :coupling), model.stocked(jobs))
  expect tab.is_visible("Missing parts cost about {cost.to_fixed(0)} callbacks")
}
