import test_tabs { BrowserTab, css, open_tab, wait }
import ../sample/cast
import ../helpers { dot_of, pipe_of }
import ../model { Done }
import ../rules/visit { Firm, JobType, Plumber }
import ./scenes

with test_tabs

test "a dot opens that plumber's figures, split by job type" {
  tab = open_tab("/")
  tab.click(css(dot_of(cast.dean)))
  jobs = model.jobs()
  own = model.by_plumber(cast.dean, jobs)
  expect tab.texts(css(".profile dd"))
    == ["{own.size}", "{model.callbacks(own)}", model.expected(own, jobs).to_fixed(1)]

  by_type =
    cast.firm.job_types.map(job_type => own.filter(job => job.visit.kind.job_type == job_type))
  expect tab.texts(css(".mix .counts"))
    == by_type.map(done => "{model.callbacks(done)} vs {model.expected(done, jobs).to_fixed(1)}")

  // Blocked drains come first, and have the longest bar.
  (actual, expected) = (model.callbacks(by_type[0]), model.expected(by_type[0], jobs))
  mark = tab.attribute(css(".mix li:first-child .expected"), "style") else ""
  bar = tab.attribute(css(".mix li:first-child .actual"), "style") else ""
  expect bar.contains("100%") and mark.contains(" {(100.0 * expected / F64(actual)).to_fixed(0)}%")
  expect tab.texts(css(".reading")) == [
    "Pair with Ines on blocked drains. Those jobs brought {actual} callbacks against {expected.to_fixed(1)} expected.",
  ]
}

test "a profile names the parts that the van lacked" {
  tab = open_tab("/")
  tab.click("Omar Haddad")
  expect tab.texts(css(".reading b")) == [
    "Restock the van. It lacked: Mixer cartridge (106), Pipe coupling (88) and Thermocouple (45).",
  ]
}

test "a profile lists the chosen jobs that came back, and each opens its history" {
  tab = open_tab("/")
  tab.click("Water heaters")
  tab.click("Omar Haddad")
  failed = model.by_plumber(cast.omar, model.jobs())
    .filter(job => job.came_back and job.visit.kind.job_type == cast.heater)
  expect tab.texts(css(".profile tbody button")).sorted()
    == failed.map(job => job.visit.site.address).sorted()

  tab.click(css(".profile tbody tr:first-child button"))
  expect tab.has_text(css(".history"), "counts as a callback for Omar")
  tab.press("escape")
  expect tab.count(css(".history")) == 0 and tab.count(css(".profile")) == 1
  tab.click("Close the profile")
  expect tab.count(css(".profile")) == 0
}

test "the keyboard opens a dot, and the newcomer gets no verdict" {
  tab = open_tab("/")
  tab.press_in(css(dot_of(cast.finn)), "enter")
  expect tab.texts(css(".reading")) == ["Nobody is judged on under 30 jobs, however they went."]
}

fn profile_figures(tab: BrowserTab) -> List<Text> { tab.texts(css(".profile h2, .profile dd")) }

test "a name in the ranking opens that plumber's figures" {
  tab = open_tab("/")
  tab.click(css("{pipe_of(cast.rosa)} .fair .name"))
  expect profile_figures(tab) == ["Rosa Marin", "404", "72", "129.6"]
}

test "so does Enter or Space, on their pipe or their dot" {
  tab = open_tab("/")
  tab.press_in(css(each(pipe_of(cast.rosa), dot_of(cast.rosa))), each("enter", "space"))
  expect profile_figures(tab) == ["Rosa Marin", "404", "72", "129.6"]
}

test "a profile stops a replay, and copes with a plumber who has no jobs yet" {
  tab = open_tab("/")
  tab.click("Replay the year")
  tab.click("Finn Doyle")
  wait(30s)
  expect tab.texts(css(".profile dd")) == ["0", "0", "0.0"]
}

test "a profile doesn't pass off a job type's clear gap as luck" {
  tab = open_tab("/")
  tab.click("1940–1969")
  tab.click("Dean Whitlock")
  expect tab.texts(css(".profile .verdict")) == ["Within luck"]
  expect tab.texts(css(".mix .tone-above .counts")) == ["14 vs 3.5"]
  expect tab.texts(css(".reading"))
    == ["The overall gap is small enough to be luck. That can’t be said of blocked drains."]
}

test "everyone's profile agrees with the model in every scene" {
  set_time_limit(240s)
  scene = scenes.tour[each(0..scenes.tour.size)]
  (tab, (shown, all)) = (scene.open(), scene.jobs())
  firm = scene.firm()
  for plumber in firm.plumbers {
    own = model.by_plumber(plumber, shown)
    tab.click(plumber.full_name)
    expect tab.texts(css(".profile dd"))
      == [own.size.with_commas(), "{model.callbacks(own)}", model.expected(own, all).to_fixed(1)]
    expect tab.count(css(".profile .verdict.tone-{model.tone(own, all)}")) == 1
    expect tab.texts(css(".reading")) == [reading_of(plumber, shown, all, firm)]
    expect_no_clear_gap_called_luck(tab, firm)
    expect_mix_of(tab, own, all, firm)
    expect_callbacks_of(tab, own)
    tab.click("Close the profile")
  }
}

fn reading_of(plumber: Plumber, shown: [Done], all: [Done], firm: Firm) -> Text {
  own = model.by_plumber(plumber, shown)
  if own.size < 30 {
    return "Nobody is judged on under 30 jobs, however they went."
  }

  if model.is_praised(own, all) {
    return "That’s clearly fewer callbacks than these kinds of jobs normally bring."
  }

  if not model.is_flagged(own, all) {
    beyond = firm.job_types
      .filter(job_type => model.tone(model.of_type(job_type, own), all) is "above" | "below")
      .map(job_type => job_type.label.lower_ascii())
    overall = "The overall gap is small enough to be luck."
    if beyond.is_empty() { return overall }
    return "{overall} That can’t be said of {scenes.series(beyond)}."
  }

  cause = model.cause(plumber, shown, all, firm)
  reason = match cause {
    :van(short) => "Jobs with a part missing {brought(short, all)}"
    :maybe_van(short) => "Jobs with a part missing {brought(short, all)} That’s most of the gap, but too little to be sure of the cause."
    :skill(job_type, _) => "Those jobs {brought(model.of_type(job_type, own), all)}"
    :unclear => "Neither missing parts nor any one job type clearly explains the gap."
  }

  "{scenes.advice(cause, firm)} {reason}"
}

fn brought(done: [Done], all: [Done]) -> Text {
  "brought {model.callbacks(done)} callbacks against {model.expected(done, all).to_fixed(1)} expected."
}

// A reading that speaks of luck has to set apart just the job types that are drawn as beyond it.
fn expect_no_clear_gap_called_luck(tab: BrowserTab, firm: Firm) {
  reading = tab.texts(css(".reading"))[0]
  if not reading.contains("luck") { return }
  beyond = tab.texts(css(".mix .tone-above, .mix .tone-below")).join(" ")
  expect firm.job_types.filter(job_type => reading.contains(job_type.label.lower_ascii()))
    == firm.job_types.filter(job_type => beyond.contains(job_type.label))
}

fn expect_mix_of(tab: BrowserTab, own: [Done], all: [Done], firm: Firm) {
  job_types = firm.job_types.filter(job_type => not model.of_type(job_type, own).is_empty())
  expect tab.count(css(".mix li")) == job_types.size
  for at, job_type in job_types {
    done = model.of_type(job_type, own)
    row = ".mix li.tone-{model.tone(done, all)}:nth-child({at + 1})"
    expect tab.texts(css("{row} > span:not(.track)")) == [
      "{job_type.label} {done.size.with_noun("job", "jobs")}",
      "{model.callbacks(done)} vs {model.expected(done, all).to_fixed(1)}",
    ]
  }
}

// The table's first page has the latest of them.
fn expect_callbacks_of(tab: BrowserTab, own: [Done]) {
  failed = own.filter(job => job.came_back).map(job => job.visit).sorted_by(visit => -visit.day)
  listed = tab.texts(css(".profile tbody button"))
  expect listed.size == min(failed.size, 25)
  for at, address in listed {
    expect failed.any(visit => visit.site.address == address and visit.day == failed[at].day)
  }
}
