import test_tabs { css, open_tab, role }
import ../sample/cast
import ../file/examples { half_year_of, headings, work }
import ../helpers { figures_of, tab_showing, table_rows }
import ../model
import ../rules/visit { Firm, BuildingAge, JobType, Kind, Part, Plumber }
import ./scenes { Scene }
import ./words

with test_tabs

test "the first year has two who need support, two who are praised and one with too few jobs" {
  rows = table_rows(open_tab("/"))
  expect rows.size == 10
  for cells in rows {
    expect cells[1] == match cells[0] {
      "Dean Whitlock" | "Omar Haddad" => "Needs support"
      "Rosa Marin" | "Ines Duarte" => "Better than expected"
      "Finn Doyle" => "Too few jobs"
      else => "Within luck"
    }
  }
}

test "each plumber is compared with the others, whatever is chosen" {
  tab = open_tab("/")
  expect figures_of(tab, "Rosa Marin") == "Better than expected, 404 jobs, 72 against 129.6"
  expect figures_of(tab, "Dean Whitlock") == "Needs support, 834 jobs, 113 against 68.8"
  expect figures_of(tab, "Omar Haddad") == "Needs support, 714 jobs, 112 against 78.4"
  expect figures_of(tab, "Ines Duarte") == "Better than expected, 784 jobs, 72 against 97.3"

  tab.click("1940–1969")
  expect figures_of(tab, "Omar Haddad") == "Needs support, 184 jobs, 33 against 19.5"
  expect figures_of(tab, "Carl Osei") == "Needs support, 114 jobs, 25 against 15.1"

  tab.click("Faucets")
  tab.click("1970–1999")
  expect figures_of(tab, "Omar Haddad") == "Needs support, 51 jobs, 11 against 3.2"
}

test "early in the year, most jobs still carry the whole team's rate" {
  tab = Scene { today: 60 }.open()
  expect tab.is_visible("Up to Mar 2")
  expect figures_of(tab, "Rosa Marin").ends_with(" 9 against 11.1")
  expect figures_of(tab, "Dean Whitlock").ends_with(" 13 against 6.2")
}

test "the first year has three parts to carry, and with nothing missing there are none to list" {
  tab = open_tab("/")
  tab.click(role(:tab, "Van stock"))
  expect table_rows(tab).map(cells => "{cells[0]}: {cells[1]}") == [
    "Mixer cartridge: Carry it",
    "Pipe coupling: Carry it",
    "Thermocouple: Carry it",
    "Fill valve: No clear cost",
    "Wax ring: Too few jobs",
    "P-trap kit: No clear cost",
  ]
  expect tab.count(css("mark")) == 5

  tab.click("Nothing missing")
  expect tab.is_visible("No part was missing on these jobs.")
}

test "a part that fifteen vans lacked twice each goes on all of them" {
  crew = "Al Bo Cy Di Ed Flo Gus Hal Ida Jo Kit Lou Max Nia Oz".words().list()
  rows = crew.reversed().flat_map(
    name => work("{name} Young", "Pumps", "2026-01", 5, 2, 2, parts: ["Float switch"])
      + work("{name} Young", "Pumps", "2026-02", 5, 2, 0)
  )
  tab = tab_showing(half_year_of(rows))
  expect tab.texts(css(".load strong, .load p")) == [
    "Missing parts cost about 30 callbacks",
    "Float switch: {crew[..14].map(name => "{name}").join(", ")} and Oz",
  ]
  expect tab.count(css(".marker")) == 15 and tab.count(css(".marker.tone-above")) == 0

  tab.click(role(:tab, "Van stock"))
  expect tab.texts(css("mark")) == List.filled(15, "2")
  expect tab.has_text(css(".details .note"), "If none did, it goes on every van that lacked it.")
}

test "the method gives the period and the normal rates, which a choice doesn't change" {
  tab = open_tab("/")
  tab.click("14 days")
  tab.click("Nothing missing")
  tab.click(role(:tab, "How it works"))
  expect tab.has_text(css(".method"), "within 14 days is a return")
  expect tab.texts(css(".rates .note")) == [
    "A plumber’s expected figure differs from these rates, because it leaves out their own jobs, which would hide both weakness and skill. Where the others did under 30 jobs of a kind, it uses the rate shown here.",
  ]

  jobs = model.jobs(period: 14)
  rows = table_rows(tab)
  for at, job_type in cast.firm.job_types {
    kinds = cast.firm.ages.map(age => Kind { job_type, age })
    rates = kinds.map(kind => model.rate(jobs.filter(job => job.visit.kind == kind)))
    expect rows[at][0] == job_type.label
    expect rows[at][1..] == rates.map(rate => "{(100.0 * rate).to_fixed(1)}%")
  }
}

test "the method explains the columns and the limits" {
  tab = open_tab("/")
  tab.click(role(:tab, "How it works"))
  expect tab.texts(css(".own-file dt")).join(",") == headings
  expect tab.is_visible(
    "A file may have up to 50,000 rows, 30 plumbers, 20 job types, 60 parts and 1,830 days."
  )
}

test "the plumbers can be sorted by their raw rates" {
  tab = open_tab("/")
  tab.click("Raw rate")
  jobs = model.jobs()
  order = cast.firm.plumbers.sorted_by(one => model.rate(model.by_plumber(one, jobs)))
  expect tab.texts(css(".details tbody button")) == order.map(one => one.full_name)
}

table wording(tone: Str) -> (Str, Str) {
  "above"   => ("Needs support", "Carry it")
  "below"   => ("Better than expected", "No clear cost")
  "too_few" => ("Too few jobs", "Too few jobs")
  else      => ("Within luck", "No clear cost")
}

test "the plumbers' table agrees with the model in every scene" {
  set_time_limit(120s)
  scene = scenes.tour[each(0..scenes.tour.size)]
  (tab, (shown, all)) = (scene.open(), scene.jobs())
  firm = scene.firm()
  order = firm.plumbers.sorted_by(one => -model.excess(model.by_plumber(one, shown), all))
  rows = table_rows(tab)
  for at, plumber in order {
    own = model.by_plumber(plumber, shown)
    (verdict, _) = wording(model.tone(own, all))
    expect rows[at] == [
      plumber.full_name,
      verdict,
      own.size.with_commas(),
      if own.is_empty() { "–" } else { scenes.percent(model.rate(own)) },
      "{model.callbacks(own)}",
      model.expected(own, all).to_fixed(1),
      words.signed(model.excess(own, all)),
    ]
  }
}

fn column_of(van: Plumber, firm: Firm) -> Int {
  6 + (firm.plumbers.find(van) else panic("no such van"))
}

test "the van table agrees with the model in every scene" {
  set_time_limit(120s)
  scene = scenes.tour[each(0..scenes.tour.size)]
  (tab, (shown, all)) = (scene.open(), scene.jobs())
  firm = scene.firm()
  tab.click(role(:tab, "Van stock"))
  parts = firm.parts
    .filter(part => not model.lacking(part, shown).is_empty())
    .sorted_by(part => -model.cost(model.lacking(part, shown), all))
  expect tab.count(css(".details tbody .verdict")) == parts.size
  rows = table_rows(tab)
  for at, part in parts {
    short = model.lacking(part, shown)
    (_, advice) = wording(model.part_tone(short, all))
    extra = words.signed(model.cost(short, all))
    cells = rows[at]
    expect cells[..5] == [part.label, advice, "{short.size}", "{model.callbacks(short)}", extra]
    expect cells[5..] == firm.plumbers.map(van => "{model.by_plumber(van, short).size}")

    row = ".details tbody tr:nth-child({at + 1})"
    marked = firm.plumbers.filter(
      van => tab.count(css("{row} > :nth-child({column_of(van, firm)}) mark")) == 1
    )
    expect marked == model.vans_to_load(part, shown, all, firm)
    for van in marked {
      expect tab.attribute(css("{row} > :nth-child({column_of(van, firm)}) mark"), "data-tip")
        == "Load this on {van.short_name}’s van"
    }
  }
}

test "the normal rates agree with the model in every scene" {
  set_time_limit(120s)
  scene = scenes.tour[each(0..scenes.tour.size)]
  (tab, (_, all)) = (scene.open(), scene.jobs())
  firm = scene.firm()
  tab.click(role(:tab, "How it works"))
  rows = table_rows(tab)
  for at, job_type in firm.job_types {
    by_age = firm.ages.map(age => all.filter(job => job.visit.kind == Kind { job_type, age }))
    expect rows[at][1..]
      == by_age.map(done => if done.is_empty() { "–" } else { scenes.percent(model.rate(done)) })
  }
}
