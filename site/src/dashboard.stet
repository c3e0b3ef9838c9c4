// The page's state: what the dispatcher has chosen, and all that follows from it.
import ./rules/filter { Choice, Filter }
import ./rules/ledger { Ledger }
import ./rules/team
import ./rules/vans
import ./rules/visit { Plumber }
import ./sample/year

pub var chosen = Filter()
var pointed_at: Plumber? = none

live visits = year.invent(1)
pub live books = Ledger(@visits, year.last_day, 30)

// `all_jobs` has every job that counts, and `jobs` has those that fit the choices.
pub live all_jobs = @books.jobs()
pub live jobs = @chosen.apply(@all_jobs)
pub live scores = team.scores(@jobs)
pub live standings = team.standings(@scores)
pub live shortages = vans.shortages(@jobs, @all_jobs)

pub fn toggle(choice: Choice) { @chosen = @chosen.toggling(choice) }
pub fn show_all_jobs() { @chosen = Filter() }

// Pointing at a plumber in one drawing picks them out in both.
pub fn point_at(plumber: Plumber?) { @pointed_at = plumber }
pub fn is_dimmed(plumber: Plumber) -> Bool { @pointed_at is some(other) and other != plumber }

// A mark that vanishes under the pointer never reports that the pointer has left it.
task forget_pointer {
  restart on @scores

  @pointed_at = none
}
