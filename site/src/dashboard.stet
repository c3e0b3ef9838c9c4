// Which jobs the dispatcher has chosen, and the figures that follow from them.
import ./records
import ./rules/filter { Choice, Filter }
import ./rules/norms { Norms }
import ./rules/ranking
import ./rules/recovery
import ./rules/team { Score }
import ./rules/vans
import ./rules/visit { Plumber }
import ./views/date_box

var clicked = Filter()
var pointed_at: Plumber? = none
var opened: Plumber? = none

pub live chosen = @clicked.counting_from(date_box.date.map(date => records.span.day_of(date)))

// `all_jobs` has every job that counts, and `jobs` has those that fit the choices and the date.
pub live all_jobs = records.books.jobs()
pub live jobs = @chosen.apply(@all_jobs)
pub live previews = @chosen.previews(@all_jobs)

// The norms ignore the choices and the date. Otherwise the one van that lacks a part would be
// compared with itself when that part is chosen, and would look fine.
pub live usual = Norms.of_others(@all_jobs)

pub live scores = team.scores(@jobs, @usual, records.firm)
pub live standings = ranking.standings(@scores)

pub live back_on_track =
  recovery.back_on_track(@chosen.earlier(@all_jobs), @jobs, @usual, records.firm)

pub live shortages = vans.shortages(@jobs, @all_jobs, records.firm)
pub live opened_score: Score? = @scores.first_where(one => @opened == one.plumber)

pub fn toggle(choice: Choice) { @clicked = @clicked.toggling(choice) }

pub fn show_all_jobs() {
  @clicked = Filter()
  date_box.clear()
}

// A replay stops, so that the figures hold still while they're read.
pub fn open_profile(plumber: Plumber) {
  records.pause()
  @pointed_at = none
  @opened = plumber
}

pub fn close_profile() { @opened = none }

// Pointing at a plumber in one drawing picks them out in both.
pub fn point_at(plumber: Plumber?) { @pointed_at = plumber }
pub fn is_dimmed(plumber: Plumber) -> Bool { @pointed_at is some(other) and other != plumber }

// A mark that vanishes under the pointer never reports that the pointer has left it.
task forget_pointer {
  restart on @scores

  @pointed_at = none
}
