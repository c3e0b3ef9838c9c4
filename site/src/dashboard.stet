// The page's state: what the dispatcher has chosen, and all that follows from it.
import ./rules/ledger { Ledger }
import ./rules/team
import ./sample/year

live visits = year.invent(1)
pub live books = Ledger(@visits, year.last_day, 30)
pub live jobs = @books.jobs()
pub live scores = team.scores(@jobs)
