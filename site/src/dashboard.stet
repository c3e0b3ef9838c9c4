// Which jobs the dispatcher has chosen, and the figures that follow from them.
import ./records
import ./rules/filter { Choice, Filter }
import ./rules/team
import ./rules/vans
import ./rules/visit { Plumber }

pub var chosen = Filter()
var pointed_at: Plumber? = none

// `all_jobs` has every job that counts, and `jobs` has those that fit the choices.
pub live all_jobs = records.books.jobs()
pub live jobs = @chosen.apply(@all_jobs)
pub live scores = team.scores(@jobs)
pub live standings = team.standings(@scores)
pub live shortages = vans.shortages(@jobs, @all_jobs)

pub fn toggle(choice: Choice) { @chosen = @chosen.toggling(choice) }
pub fn show_all_jobs() { @chosen = Filter() }

// Pointing at a plumber in one drawing picks them out in both.
pub fn point_at(plumber: Plumber?) { @pointed_at = plumber }
pub fn is_dimmed(plumber: Plumber) -> Bool { @pointed_at is some(other) and other != plumber }

// A mark that vanishes under the pointer never reports that the pointer has left it.
task forget_pointer {
  restart on @scores

  @pointed_at = none
}
