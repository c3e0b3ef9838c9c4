// Years, periods, dates and choices at which the page tests read the page back.
import test_tabs { BrowserTab, open_tab }
import ../helpers { choose_file, count_from, slider }
import ../model { Cause, Done }
import ../rules/logbook { Logbook }
import ../rules/visit { Day, Firm, Plumber }
import ../sample/cast
import ../sample/year
import ./big_firm

// `choices` has the labels to click. With `is_file`, the big firm's file is open. `from` is
// the day to count jobs from.
pub data Scene {
  sample: Int = 1,
  is_file: Bool = false,
  period: Int = 30,
  today: Int = 364,
  choices: List<Text> = [],
  from: Day? = none,
}

pub const tour: List<Scene> = [
  Scene {},
  Scene { today: 60 },  // The others have done 30 jobs of only a few kinds.
  Scene { period: 90, today: 200 },  // The newcomer hasn't started.
  Scene { choices: ["1940–1969"] },  // A van is to be restocked, with no clear case for any part.
  Scene { choices: ["Faucets", "1970–1999"] },  // A van is suspected, on too few jobs to be sure.
  Scene { sample: 2, choices: ["Blocked drains"] },  // Four are praised, but none is underrated.
  Scene { sample: 2, period: 90, today: 89 },  // No job counts yet.
  Scene { sample: 3, period: 14 },  // Three are flagged, each for a different cause.
  Scene { sample: 3, today: 200, choices: ["Toilets"] },  // Raw rates tie.
  Scene { sample: 3, period: 60, choices: ["Mixer cartridge"] },  // The part's yardstick is hidden.
  Scene { sample: 5, period: 90, today: 130, choices: ["Toilets"] },  // Everyone has too few jobs.
  Scene { sample: 6, period: 60 },  // The mentor is flagged too, for their van.
  // Someone needs a mentor, and nobody qualifies.
  Scene {
    sample: 6,
    period: 90,
    today: 200,
    choices: ["Blocked drains", "Since 2000", "Nothing missing"],
  },
  Scene { is_file: true },  // There are more plumbers and parts than a table's usual page holds.
  Scene { is_file: true, period: 60, today: 300, choices: ["Unknown"] },
  Scene { choices: ["1940–1969"], from: 270 },  // Dean is back on track.
  Scene { sample: 5, from: 270 },               // Ines is back on track, while Finn needs support.
  Scene { is_file: true, period: 14, today: 330, choices: ["Faucets"], from: 100 },
]

// It starts from the first year, so that a figure which fails to follow a control is caught.
pub fn Scene.open(self) -> BrowserTab {
  tab = open_tab("/")
  for _ in 1..@sample { tab.click("Invent another year") }
  tab.click("{@period} days")
  if @is_file { choose_file(tab, big_firm.file()) }
  if @from is some(day) { tab.type(count_from, "{@logbook().span.date_of(day)}") }

  tab.type(slider, "{@today}")
  for label in @choices { tab.click(label) }
  tab
}

pub fn Scene.logbook(self) -> Logbook {
  if @is_file { big_firm.book() } else { year.logbook_of(@sample) }
}

pub fn Scene.firm(self) -> Firm {
  if @is_file { big_firm.firm() } else { cast.firm }
}

// The model's jobs that fit the choices and the date, and all of those that count.
pub fn Scene.jobs(self) -> (List<Done>, List<Done>) {
  all = model.jobs_among(@logbook().visits, @today, @period)
  (fitting(@choices, @recent(all)), all)
}

pub fn Scene.recent(self, all: [Done]) -> List<Done> {
  all.filter(job => job.visit.day >= (@from else 0))
}

// The second card's last line, if it has one.
pub fn Scene.good_news(self, all: [Done]) -> List<Text> {
  from = @from else return []
  mended = @firm().plumbers.filter(plumber => {
    own = model.by_plumber(plumber, fitting(@choices, all))
    model.is_back_on_track(own.filter(job => job.visit.day < from), @recent(own), all)
  })

  if mended.is_empty() { [] } else { ["Back on track: {names(mended)}."] }
}

pub fn fitting(choices: [Text], all: [Done]) -> List<Done> {
  all.filter(job => choices.all(label => is_labeled(job, label)))
}

fn is_labeled(job: Done, label: Str) -> Bool {
  visit = job.visit
  [
    visit.kind.job_type.label,
    visit.kind.age.label,
    visit.missing?.label else "Nothing missing",
  ].has(label)
}

// The wording is written out again here, so that the tests also check words.stet.
pub fn percent(share: F64) -> Text { "{(100.0 * share).to_fixed(1)}%" }

pub fn names(plumbers: [Plumber]) -> Text { series(plumbers.map(one => "{one.short_name}")) }

pub fn series(items: [Text]) -> Text {
  var text = ""
  for at, item in items {
    if at > 0 {
      text.add(if at == items.size - 1 { " and " } else { ", " })
    }

    text.add(item)
  }

  text
}

pub fn advice(cause: Cause, firm: Firm, is_on_card: Bool = false) -> Text {
  match cause {
    :van(short) => with_parts("Restock the van.", short, firm, is_on_card)
    :maybe_van(short) => with_parts("Check the van’s stock.", short, firm, is_on_card)
    :skill(job_type, some(mentor)) =>
      "Pair with {mentor.short_name} on {job_type.label.lower_ascii()}."
    :skill(job_type, none) => "Offer training on {job_type.label.lower_ascii()}."
    :unclear => "Go through the callbacks together."
  }
}

fn with_parts(sentence: Str, short: [Done], firm: Firm, is_on_card: Bool) -> Text {
  parts = model.often_missing(short, firm).map(((part, times)) => "{part.label} ({times})")
  if is_on_card and parts.size > 6 {
    return "{sentence} It lacked: {parts[..6].join(", ")} and {parts.size - 6} more."
  }

  if parts.is_empty() { sentence } else { "{sentence} It lacked: {series(parts)}." }
}
