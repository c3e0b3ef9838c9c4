import test_tabs { css, open_tab, role, wait }
import ../file/examples { january }
import ../helpers { tab_showing, table_rows }
import ../model
import ../rules/visit { Visit }
import ../sample/year
import ./scenes { Scene }

with test_tabs

test "every visit is accounted for" {
  tab = open_tab("/")
  tab.click(role(:tab, "Visits"))
  visits = year.invent(1).filter(visit => visit.day <= 364)
  jobs = model.jobs()
  expect tab.texts(css(".totals li")) == [
    "{(jobs.size - model.callbacks(jobs)).with_commas()} held",
    "{model.callbacks(jobs)} called back",
    "{visits.count(visit => visit.day > 334 and not visit.is_planned)} too recent, left out",
    "{visits.count(visit => visit.is_planned)} planned, left out",
  ]
}

test "an address can be searched for, and opened to show its return" {
  job = model.jobs().first_where(one => one.came_back)?.visit else panic("nothing came back")
  story = year.invent(1).filter(visit => visit.site == job.site)
  gap = story.filter(visit => not visit.is_planned and visit.day > job.day)[0].day - job.day

  tab = open_tab("/")
  tab.click(role(:tab, "Visits"))
  tab.type(css(".details input[type=search]"), "{job.site.address} {year.span.date_of(job.day)}")
  wait(1s)
  [cells] = table_rows(tab) else panic("just one visit should be found")
  expect cells[..2] == [job.site.address, job.site.fixture]
  expect cells[3..] == [
    job.kind.job_type.label,
    job.plumber.short_name,
    job.missing?.label else "",
    "Called back",
    "{gap}",
  ]

  tab.click(job.site.address)
  expect tab.count(css(".history li")) == story.size
  expect tab.has_text(css(".history"), "after {job.plumber.short_name}’s job")
  expect tab.count(css(".history li:not(.follows-on)"))
    == tab.count(css(".history li", showing: "A new call."))
  tab.press("escape")
  expect tab.count(css(".history")) == 0
}

test "a row shows the part that its visit lacked" {
  tab = open_tab("/")
  tab.click(role(:tab, "Visits"))
  expect table_rows(tab).filter(row => row[0] == "77 Fairway Loop") == [
    [
      "77 Fairway Loop", "Bathroom sink", "Jan 2, 2026", "Repiping", "Omar", "Pipe coupling",
      "Called back", "6",
    ],
  ]
}

test "the visits can be filtered by plumber" {
  tab = tab_showing(january())
  tab.click(role(:tab, "Visits"))
  tab.click("Filter by Plumber")
  tab.click(css(".details label", showing: "Kit"))
  expect table_rows(tab).map(cells => cells[4]) == List.filled(18, "Kit")
}

// The second is partway through another year, with a longer period.
const logged: List<Scene> = [Scene {}, Scene { sample: 3, period: 60, today: 200 }]

test "rows of every outcome show their own visit's facts, in every column" {
  set_time_limit(120s)
  scene = logged[each(0..logged.size)]
  outcome = each("Held", "Called back", "Too recent", "Planned")
  tab = scene.open()
  tab.click(role(:tab, "Visits"))
  tab.type("Rows per page", "100")
  tab.click("Filter by Outcome")
  tab.click(css(".details label", showing: outcome))

  visits = scene.logbook().visits.filter(visit => visit.day <= scene.today)
  wanted = List
    .filled_by(visits.size, at => row_for(visits, at, scene))
    .filter(row => row[6] == outcome)[..100]
    .list()
  expect table_rows(tab) == wanted

  // A column that's blank in all of these rows would show nothing about a slip in it.
  expect wanted.any(row => row[5] != "") == (outcome != "Planned")
  expect wanted.any(row => row[7] != "") == (outcome is "Called back" | "Too recent")
}

const months: List<Text> = [
  "Jan", "Feb", "Mar", "Apr", "May", "Jun", "Jul", "Aug", "Sep", "Oct", "Nov", "Dec",
]

// The cells of a visit's row, worked out from the visits alone.
fn row_for(visits: [Visit], at: Int, scene: Scene) -> List<Text> {
  visit = visits[at]
  date = year.span.date_of(visit.day)
  wait = days_until_next_call(visits, at, scene.period)
  outcome = if visit.is_planned {
    "Planned"
  } else if visit.day + scene.period > scene.today {
    "Too recent"
  } else if wait is none {
    "Held"
  } else {
    "Called back"
  }

  [
    visit.site.address,
    visit.site.fixture,
    "{months[date.month - 1]} {date.day}, {date.year}",
    visit.kind.job_type.label,
    visit.plumber.short_name,
    if visit.missing is some(part) { part.label } else { "" },
    outcome,
    if wait is some(days) { "{days}" } else { "" },
  ]
}

fn days_until_next_call(visits: [Visit], at: Int, period: Int) -> Int? {
  visit = visits[at]
  if visit.is_planned { return none }
  for later in visits[at + 1..] {
    if later.day > visit.day + period { break }
    if later.site == visit.site and not later.is_planned { return later.day - visit.day }
  }

  none
}

test "the totals and the busiest fixture's story agree with the visits in every scene" {
  set_time_limit(120s)
  scene = scenes.tour[each(0..scenes.tour.size)]
  (tab, (_, jobs)) = (scene.open(), scene.jobs())
  tab.click(role(:tab, "Visits"))
  visits = scene.logbook().visits.filter(visit => visit.day <= scene.today)
  (callbacks, planned) = (model.callbacks(jobs), visits.count(visit => visit.is_planned))
  totals = [jobs.size - callbacks, callbacks, visits.size - jobs.size - planned, planned]
  expect tab.texts(css(".totals b")) == totals.map(total => total.with_commas())

  stories = visits.group_by(visit => visit.site).values()
  story = stories.max_by(one => one.size) else panic("there are no visits")
  site = story[0].site
  tab.type(
    css(".details input[type=search]"),
    "{site.address} {site.fixture} {scene.logbook().span.date_of(story[0].day)}",
  )
  wait(1s)
  tab.click(site.address)
  entries = tab.texts(css(".history li"))
  expect entries.size == story.size
  for at, entry in entries {
    expect entry.contains(story[at].plumber.full_name)
    expect entry.contains(reason(story, at, scene))
      and entry.contains(consequence(story, at, scene))
  }
}

fn reason(story: [Visit], at: Int, scene: Scene) -> Text {
  if story[at].is_planned { return "A planned second visit." }
  last = story[..at].last_where(
    visit => not visit.is_planned and story[at].day - visit.day <= scene.period
  ) else return "A new call."
  "A return, {(story[at].day - last.day).with_noun("day", "days")} after {last.plumber.short_name}’s job"
}

fn consequence(story: [Visit], at: Int, scene: Scene) -> Text {
  if story[at].is_planned { return "It never counts." }
  end = story[at].day + scene.period
  if end > scene.today { return "It isn’t counted as a job until" }
  if story[at + 1..].any(visit => not visit.is_planned and visit.day <= end) {
    "counts as a callback for {story[at].plumber.short_name}."
  } else {
    "It held for the full {scene.period} days."
  }
}
