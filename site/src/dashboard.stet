// The page's state: what the dispatcher has chosen, and all that follows from it.
import ./rules/filter { Choice, Filter }
import ./rules/ledger { Ledger }
import ./rules/team
import ./sample/year

pub var chosen = Filter()

live visits = year.invent(1)
pub live books = Ledger(@visits, year.last_day, 30)

// `all_jobs` has every job that counts, and `jobs` has those that fit the choices.
pub live all_jobs = @books.jobs()
pub live jobs = @chosen.apply(@all_jobs)
pub live scores = team.scores(@jobs)

pub fn toggle(choice: Choice) { @chosen = @chosen.toggling(choice) }
pub fn show_all_jobs() { @chosen = Filter() }
