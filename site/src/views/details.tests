import test_tabs { BrowserTab, css, open_tab, role }
import ../model
import ../rules/visit { BuildingAge, JobType, Kind, Part, Plumber }
import ./scenes
import ./words

with test_tabs

fn row_texts(tab: BrowserTab, at: Int) -> List<Text> {
  tab.texts(css(".details tbody tr:nth-child({at + 1}) > *"))
}

test "the plumbers' table has everyone's figures, with the largest excess first" {
  tab = open_tab("/")
  jobs = model.jobs()
  for at, plumber in Plumber.all.sorted_by(
    one => -model.excess(model.by_plumber(one, jobs), jobs)
  ) {
    own = model.by_plumber(plumber, jobs)
    verdict = match plumber {
      :dean | :omar => "Needs support"
      :rosa | :ines => "Better than expected"
      :finn => "Too few jobs"
      else => "Within luck"
    }

    expect row_texts(tab, at) == [
      plumber.full_name(),
      verdict,
      own.size.with_commas(),
      "{(100.0 * model.rate(own)).to_fixed(1)}%",
      "{model.callbacks(own)}",
      model.expected(own, jobs).to_fixed(1),
      words.signed(model.excess(own, jobs)),
    ]
  }
}

test "the van table has each part's cost, and each van's shortages" {
  tab = open_tab("/")
  tab.click(role(:tab, "Van stock"))
  jobs = model.jobs()
  advice = [
    (Part.cartridge, "Carry it"),
    (Part.coupling, "Carry it"),
    (Part.thermocouple, "Carry it"),
    (Part.fill_valve, "No clear cost"),
    (Part.wax_ring, "Too few jobs"),
    (Part.trap, "No clear cost"),
  ]

  for at, (part, verdict) in advice {
    short = jobs.filter(job => job.visit.missing == part)
    extra = words.signed(model.excess(short, model.stocked(jobs)))
    cells = row_texts(tab, at)
    expect cells[..5] == [part.label, verdict, "{short.size}", "{model.callbacks(short)}", extra]
    expect cells[5..] == Plumber.all.map(van => "{model.by_plumber(van, short).size}")
  }

  expect tab.count(css("mark")) == 5
  tab.click("Nothing missing")
  expect tab.is_visible("No part was missing on these jobs.")
}

test "the method gives the period and the normal rates, which a choice doesn't change" {
  tab = open_tab("/")
  tab.click("14 days")
  tab.click("Nothing missing")
  tab.click(role(:tab, "How it works"))
  expect tab.has_text(css(".method"), "within 14 days is a return")

  jobs = model.jobs(period: 14)
  for at, job_type in JobType.all {
    kinds = BuildingAge.all.map(age => Kind { job_type, age })
    rates = kinds.map(kind => model.rate(jobs.filter(job => job.visit.kind == kind)))
    expect row_texts(tab, at)[0] == job_type.label
    expect row_texts(tab, at)[1..] == rates.map(rate => "{(100.0 * rate).to_fixed(1)}%")
  }
}

test "the plumbers can be sorted by their raw rates" {
  tab = open_tab("/")
  tab.click("Raw rate")
  jobs = model.jobs()
  order = Plumber.all.sorted_by(one => model.rate(model.by_plumber(one, jobs)))
  expect tab.texts(css(".details tbody button")) == order.map(one => one.full_name())
}

table wording(tone: Str) -> (Str, Str) {
  "above"   => ("Needs support", "Carry it")
  "below"   => ("Better than expected", "No clear cost")
  "too_few" => ("Too few jobs", "Too few jobs")
  else      => ("Within luck", "No clear cost")
}

test "the plumbers' table agrees with the model in every scene" {
  set_time_limit(120s)
  scene = scenes.tour[each(0..scenes.tour.size)]
  (tab, (shown, all)) = (scene.open(), scene.jobs())
  order = Plumber.all.sorted_by(one => -model.excess(model.by_plumber(one, shown), all))
  for at, plumber in order {
    own = model.by_plumber(plumber, shown)
    (verdict, _) = wording(model.tone(own, all))
    expect row_texts(tab, at) == [
      plumber.full_name(),
      verdict,
      own.size.with_commas(),
      if own.is_empty() { "–" } else { scenes.percent(model.rate(own)) },
      "{model.callbacks(own)}",
      model.expected(own, all).to_fixed(1),
      words.signed(model.excess(own, all)),
    ]
  }
}

test "the van table agrees with the model in every scene" {
  set_time_limit(120s)
  scene = scenes.tour[each(0..scenes.tour.size)]
  (tab, (shown, all)) = (scene.open(), scene.jobs())
  tab.click(role(:tab, "Van stock"))
  stocked = model.stocked(all)
  parts = Part.all
    .filter(part => not model.lacking(part, shown).is_empty())
    .sorted_by(part => -model.excess(model.lacking(part, shown), stocked))
  expect tab.count(css(".details tbody .verdict")) == parts.size
  for at, part in parts {
    short = model.lacking(part, shown)
    (_, advice) = wording(model.tone(short, stocked))
    extra = words.signed(model.excess(short, stocked))
    cells = row_texts(tab, at)
    expect cells[..5] == [part.label, advice, "{short.size}", "{model.callbacks(short)}", extra]
    expect cells[5..] == Plumber.all.map(van => "{model.by_plumber(van, short).size}")

    row = ".details tbody tr:nth-child({at + 1})"
    marked =
      Plumber.all.filter(van => tab.count(css("{row} > :nth-child({6 + Int(van)}) mark")) == 1)
    expect marked == model.vans_to_load(part, shown, all)
    for van in marked {
      expect tab.attribute(css("{row} > :nth-child({6 + Int(van)}) mark"), "data-tip")
        == "Load this on {van.first_name}’s van"
    }
  }
}

test "the normal rates agree with the model in every scene" {
  set_time_limit(120s)
  scene = scenes.tour[each(0..scenes.tour.size)]
  (tab, (_, all)) = (scene.open(), scene.jobs())
  tab.click(role(:tab, "How it works"))
  for at, job_type in JobType.all {
    by_age = BuildingAge.all.map(age => all.filter(job => job.visit.kind == Kind { job_type, age }))
    expect row_texts(tab, at)[1..]
      == by_age.map(done => if done.is_empty() { "–" } else { scenes.percent(model.rate(done)) })
  }
}
