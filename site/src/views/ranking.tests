import test_tabs { css, open_tab }
import ../sample/cast
import ../file/examples { january }
import ../helpers { dot_of, pipe_of, tab_showing }
import ../model
import ./scenes { Scene }

with test_tabs

test "in the first year Rosa's pipe runs from last place to first, and Finn has none" {
  tab = open_tab("/")
  rosa = pipe_of(cast.rosa)
  expect tab.texts(css("{rosa} .figure")) == ["17.8%", "0.56×"]
  expect tab.attribute(css("{rosa} .bore"), "d") == "M102 402 C145 402 145 50 188 50"
  expect tab.count(css(".run")) == 9 and tab.is_visible("Not ranked, with under 30 jobs: Finn.")
}

test "pointing at a dot picks out its pipe, until the pointer leaves" {
  tab = open_tab("/")
  tab.hover(css(dot_of(cast.rosa)))
  expect tab.attribute(css(".run:not(.dimmed)"), "data-plumber") == "rosa"
  tab.hover(css("h1"))
  expect tab.count(css(".dimmed")) == 0
}

test "pointing at a name in the ranking dims every dot but that plumber's" {
  tab = open_tab("/")
  tab.hover(css("{pipe_of(cast.rosa)} .fair .name"))
  expect tab.count(css(".marker.dimmed")) == 9
  expect tab.attribute(css(".marker:not(.dimmed)"), "data-plumber") == "rosa"
}

test "a long name is cut, and the whole of it is its tip" {
  name = "Maximiliana-Wilhelmina-Josephine"
  tab = tab_showing(january().replace("Sam Lee", "{name} Lee"))
  for side in [".raw", ".fair"] {
    expect tab.texts(css("{side} .name")) == ["Ana", "Maximiliana-Wilhelmina-…"]
    expect tab.attribute(css("{side} .name[data-tip]"), "data-tip") == name
  }
}

test "with too few jobs all round, there's no ranking" {
  tab = open_tab("/")
  tab.click("Wax ring")
  expect tab.is_visible("Nobody has enough of these jobs to be ranked.")
}

test "two plumbers with the same record on the same work keep the roster's order in both rankings" {
  tab = Scene { sample: 8, period: 14, today: 272, choices: ["Faucets", "Before 1940"] }.open()
  for plumber in [cast.omar, cast.finn] {
    expect tab.texts(css("{pipe_of(plumber)} .raw .figure")) == ["11.1%"]
  }

  expect tab.name_of(css(pipe_of(cast.omar))) == "Omar: place 2 raw, and 2 against expected"
  expect tab.name_of(css(pipe_of(cast.finn))) == "Finn: place 3 raw, and 3 against expected"
}

test "callbacks where none were expected aren't shown as 1.00×" {
  tab = Scene {
    sample: 6,
    period: 14,
    today: 342,
    choices: ["Blocked drains", "Since 2000"],
  }.open()

  expect tab.name_of(css(dot_of(cast.priya)))
    == "Priya Nair: 13 callbacks against 0.0 expected, on 72 jobs"
  expect tab.texts(css("{pipe_of(cast.priya)} .figure")) == ["18.1%", "∞×"]
}

test "the ranking agrees with the model in every scene" {
  set_time_limit(120s)
  scene = scenes.tour[each(0..scenes.tour.size)]
  (tab, (shown, all)) = (scene.open(), scene.jobs())
  firm = scene.firm()
  placings = model.placings(shown, all, firm)
  expect tab.count(css(".run")) == placings.size
  (start, end) = if scene.is_file { (122, 168) } else { (102, 188) }
  for one in placings {
    tone = model.tone(model.by_plumber(one.plumber, shown), all)
    run = "{pipe_of(one.plumber)}.tone-{tone}"
    (name, from, to) = (one.plumber.short_name, level(one.raw), level(one.fair))
    expect tab.texts(css("{run} text"))
      == [name, scenes.percent(one.rate), name, "{one.ratio.to_fixed(2)}×"]
    expect tab.attribute(css(run), "aria-label")
      == "{name}: place {one.raw} raw, and {one.fair} against expected"
    expect tab.attribute(css("{run} .raw"), "transform") == "translate(0 {from})"
    expect tab.attribute(css("{run} .fair"), "transform") == "translate(0 {to})"
    expect tab.attribute(css("{run} .bore"), "d")
      == "M{start} {from} C145 {from} 145 {to} {end} {to}"
  }

  unranked = firm.plumbers.filter(one => model.by_plumber(one, shown).size < 30)
  note = if unranked.is_empty() {
    ""
  } else {
    "Not ranked, with under 30 jobs: {scenes.names(unranked)}."
  }

  expect tab.texts(css(".ranking .note")).join("") == note
}

test "the best place is drawn highest" { expect level(1) < level(2) }
