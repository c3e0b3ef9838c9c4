import test_tabs { BrowserTab, css, open_tab }
import ../sample/cast
import ../helpers { dot_of }
import ../model { Done }
import ../rules/visit { Firm, Plumber }
import ./scenes

// Reads a plumber's dot off the axes, as (expected, actual).
fn read_dot(tab: BrowserTab, plumber: Plumber) -> (F64, F64)? {
  transform = try tab.attribute(css(dot_of(plumber)), "transform")
  (x, y) = (try (try transform.strip_prefix("translate(")).strip_suffix(")")).cut(' ')
  across = (try x.to_float() - left) / (right - left)
  up = (bottom - try (try y).to_float()) / (bottom - top)
  (across * try last_tick(tab, ".x-tick"), up * try last_tick(tab, ".y-tick"))
}

fn last_tick(tab: BrowserTab, axis: Str) -> F64? { tab.texts(css(axis)).last()?.to_float() }

// Checks that the plot shows these jobs, and no others. If they're a selection, `all` has what
// they were selected from.
pub fn expect_plot_of(tab: BrowserTab, jobs: [Done], all: [Done]? = none, firm: Firm = cast.firm) {
  busy = firm.plumbers.filter(plumber => not model.by_plumber(plumber, jobs).is_empty())
  expect tab.count(css(".marker")) == busy.size
  for plumber in busy {
    own = model.by_plumber(plumber, jobs)
    (expected, actual) =
      read_dot(tab, plumber) else panic("{plumber.full_name}'s dot can't be read")
    expect (expected - model.expected(own, all else jobs)).abs() < 0.05
    expect (actual - F64(model.callbacks(own))).abs() < 0.05
  }
}

test "each plumber is drawn at their expected and actual callbacks" with test_tabs {
  tab = open_tab("/")
  expect_plot_of(tab, model.jobs())
  expect tab.texts(css(".marker.tone-above .initial")) == ["D", "O"]
  expect tab.texts(css(".marker.tone-below .initial")) == ["R", "I"]
  expect tab.texts(css(".marker.tone-too_few .initial")) == ["F"]
}

test "the band and the risers are drawn to the same scale as the dots" with test_tabs {
  tab = open_tab("/")
  scale = Scale { step: 20, steps: 8 }
  expect last_tick(tab, ".x-tick") == 160.0

  // With 40 expected, luck reaches from 27.35 to 53.65.
  band = tab.attribute(css(".luck"), "d") else ""
  for edge in [scale.point(40.0, 27.35), scale.point(40.0, 53.65)] {
    expect band.contains("L{edge.x} {edge.y} ")
  }

  jobs = model.jobs()
  rosa = model.by_plumber(cast.rosa, jobs)
  foot = scale.point(model.expected(rosa, jobs), model.expected(rosa, jobs))
  head = scale.point(0.0, F64(model.callbacks(rosa)))
  expect tab.count(css(".riser.tone-below[d='M{foot.x} {foot.y} V{head.y}']")) == 1
}

test "the dots and their colors agree with the model in every scene" with test_tabs {
  set_time_limit(120s)
  scene = scenes.tour[each(0..scenes.tour.size)]
  (tab, (shown, all)) = (scene.open(), scene.jobs())
  expect_plot_of(tab, shown, all: all, firm: scene.firm())
  for plumber, own in shown.group_by(job => job.visit.plumber) {
    expect tab.count(css("{dot_of(plumber)}.tone-{model.tone(own, all)}")) == 1
  }
}
