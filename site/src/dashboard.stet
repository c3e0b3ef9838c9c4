// Which jobs the dispatcher has chosen, and the figures that follow from them.
import time
import ./records
import ./rules/filter { Choice, Choices, Filter }
import ./rules/norms { Norms }
import ./rules/ranking
import ./rules/recovery
import ./rules/team { Score }
import ./rules/vans
import ./rules/visit { Plumber }

var clicked = Choices()

// The date to count jobs from. It's none while its box is empty or half filled in, and then all the
// records count.
var from_date: time.Date? = none

var pointed_at: Plumber? = none
var opened: Plumber? = none

pub live chosen = Filter {
  choices: @clicked,
  from_day: @from_date.map(date => records.span.day_of(date)),
}

// `all_jobs` has every job that counts, and `jobs` has those that fit the choices and the date.
pub live all_jobs = records.books.jobs()
pub live jobs = @chosen.apply(@all_jobs)
pub live previews = @chosen.previews(@all_jobs)

// The norms ignore the choices and the date. Otherwise the one van that lacks a part would be
// compared with itself when that part is chosen, and would look fine.
pub live usual = Norms.of_others(@all_jobs)

pub live scores = team.scores(@jobs, @usual, records.firm)
pub live standings = ranking.standings(@scores)

pub live back_on_track =
  recovery.back_on_track(@chosen.earlier(@all_jobs), @jobs, @usual, records.firm)

pub live shortages = vans.shortages(@jobs, @all_jobs, records.firm)
pub live opened_score: Score? = @scores.first_where(one => @opened == one.plumber)

pub fn toggle(choice: Choice) { @clicked = @clicked.toggling(choice) }

pub fn show_all_jobs() {
  @clicked = Choices()
  @from_date = none
}

// The date's field is here because only a var's own file can tie a field to it, and an untied one
// would keep the old date while a new one is half typed. Half-typed text isn't in the var, so
// `show_all_jobs` can't rub it out. The key does that when other records are shown.
pub view FromDateField(...input) {
  <input key={records.openings} type="date" value={edit @from_date} .../>
}

// A replay stops, so that the figures hold still while they're read.
pub fn open_profile(plumber: Plumber) {
  records.pause()
  @pointed_at = none
  @opened = plumber
}

pub fn close_profile() { @opened = none }

// Pointing at a plumber in one drawing picks them out in both.
pub fn point_at(plumber: Plumber?) { @pointed_at = plumber }
pub fn is_dimmed(plumber: Plumber) -> Bool { @pointed_at is some(other) and other != plumber }

// A mark that vanishes under the pointer never reports that the pointer has left it.
task forget_pointer {
  restart on @scores

  @pointed_at = none
}
