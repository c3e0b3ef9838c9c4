// Links each return to the visit that it came back to.
import ./visit { Site, Visit }

// Whether a customer called a plumber out to this site, as opposed to the office booking it.
pub spec fn is_call_to(visit: Visit, site: Site) -> Bool {
  not visit.is_planned and visit.site == site
}

// A return is the very next call to the same address and fixture, within the callback period.
pub spec fn is_return(visits: [Visit], earlier: Int, later: Int, period: Int) -> Bool {
  0 <= earlier < later < visits.size
    and not visits[earlier].is_planned
    and is_call_to(visits[later], visits[earlier].site)
    and visits[later].day - visits[earlier].day <= period
    and every between in earlier + 1..later {
      not is_call_to(visits[between], visits[earlier].site)
    }
}

// A link has to be to a return, and can only be absent if there was no return.
pub spec fn is_right_link(visits: [Visit], earlier: Int, link: Size?, period: Int) -> Bool {
  match link {
    some(later) => is_return(visits, earlier, later, period)
    none => every later in 0..visits.size { not is_return(visits, earlier, later, period) }
  }
}

// Gives, for each visit, the position of the return that it brought, if any. The visits are in the
// order that they were made.
pub fn find_returns(visits: [Visit], period: Size) -> List<Size?> {
  claim result.size == visits.size
  claim every at in 0..visits.size { is_right_link(visits, at, result[at], period) }

  var returns = List<Size?>.filled(visits.size, none)
  var next_call = Map<Site, Size>()
  for at in reverse 0..visits.size {
    invariant every done in at..visits.size { is_right_link(visits, done, returns[done], period) }

    // For each site, `next_call` has the earliest call among the visits seen so far.
    invariant every site, next in next_call {
      at <= next < visits.size and is_call_to(visits[next], site)
    }

    invariant every done in at..visits.size {
      visits[done].is_planned or (next_call.get(visits[done].site) is some(next) and next <= done)
    }

    visit = visits[at]
    if visit.is_planned { continue }
    if next_call.get(visit.site) is some(next) and visits[next].day - visit.day <= period {
      returns[at] = next
    }

    next_call[visit.site] = at
  }

  returns
}
