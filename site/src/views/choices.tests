import test_tabs { css, open_tab }
import ../sample/cast
import ../model
import ./plot { expect_plot_of }
import ./scenes

with test_tabs

test "a job type, a building age and a missing part each reshape the plot" {
  tab = open_tab("/")
  faucets = model.jobs().filter(job => job.visit.kind.job_type == cast.faucet)
  tab.click("Faucets")
  expect_plot_of(tab, faucets)

  prewar = faucets.filter(job => job.visit.kind.age == :prewar)
  tab.click("Before 1940")
  expect_plot_of(tab, prewar)

  short = prewar.filter(job => job.visit.missing == cast.cartridge)
  tab.click("Mixer cartridge")
  expect_plot_of(tab, short, all: model.jobs())
  expect tab.is_visible("Faucets · Built before 1940 · Mixer cartridge missing · {short.size} jobs")

  unjudged = cast.firm.plumbers.count(plumber => 0 < model.by_plumber(plumber, short).size < 30)
  expect unjudged > 0 and tab.count(css(".marker.tone-too_few")) == unjudged
}

test "a choice is replaced by its rival, taken back by a second click, or cleared with the rest" {
  tab = open_tab("/")
  pressed = css(".choice[aria-pressed=true]")
  for label in ["Toilets", "Repiping", "Since 2000", "Since 2000"] { tab.click(label) }
  expect tab.attribute(pressed, "aria-label") == "Repiping"

  tab.click("Show all work")
  expect tab.count(pressed) == 0 and tab.is_disabled("Show all work")
  expect_plot_of(tab, model.jobs())
}

test "each choice shows the callback rate of the jobs that it leads to" {
  tab = open_tab("/")
  tab.click("Water heaters")
  heaters = model.jobs().filter(job => job.visit.kind.job_type == cast.heater)
  rates = cast.firm.ages.map(age => model.rate(heaters.filter(job => job.visit.kind.age == age)))
  expect tab.texts(css("[aria-label='Building age'] .rate"))
    == rates.map(rate => "{(100.0 * rate).to_fixed(1)}%")
}

test "choices that no job fits get a sentence" {
  tab = open_tab("/")
  tab.click("Water heaters")
  tab.click("Wax ring")
  expect tab.is_visible("No counted job fits these choices.")
  expect_plot_of(tab, [])
}

test "a choice's bar is as long as its callback rate" {
  tab = open_tab("/")
  rate = model.rate(model.jobs().filter(job => job.visit.missing == cast.coupling))
  style = tab.attribute(css("[aria-label='Pipe coupling'] .bar"), "style") else ""
  expect style.contains("width: {(100.0 * rate).floor().to_fixed(0)}%")
}

test "every choice's rate, bar and tip agree with the model in every scene" {
  set_time_limit(120s)
  scene = scenes.tour[each(0..scenes.tour.size)]
  (tab, (_, all)) = (scene.open(), scene.jobs())
  (firm, recent) = (scene.firm(), scene.recent(all))
  groups: List<List<Text>> = [
    firm.job_types.map(job_type => job_type.label),
    firm.ages.map(age => "{age.label}"),
    firm.parts.map(part => part.label) + ["Nothing missing"],
  ]
  for labels in groups {
    kept = scene.choices.filter(label => not labels.has(label))
    for label in labels {
      done = scenes.fitting(kept + [label], recent)
      (button, callbacks) = (".choice[aria-label='{label}']", model.callbacks(done))
      (rate, width) = if done.is_empty() {
        ("–", 0)
      } else {
        (scenes.percent(model.rate(done)), 100 * callbacks / done.size)
      }

      expect tab.texts(css("{button} .rate")) == [rate]
      expect (tab.attribute(css("{button} .bar"), "style") else "").contains("width: {width}%")
      expect tab.attribute(css(button), "data-tip")
        == "{callbacks.with_noun("callback", "callbacks")} on {done.size.with_noun("job", "jobs")}"
    }
  }
}
