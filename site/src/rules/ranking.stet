// Ranks the plumbers, and picks out those to praise.
import ./team { Score }
import ./visit { Plumber }

// A plumber's place by raw callback rate, and by callbacks against expected. The best is 1.
pub type Standing {
  pub readonly score: Score,
  pub readonly raw_place: Int,
  pub readonly fair_place: Int,
}
  claim @score.tally.jobs >= 30

// Those with too few jobs have no place. Ties stay in the roster's order.
pub fn standings(all: [Score]) -> List<Standing> {
  claim result.map(one => one.score) == all.filter(one => one.tally.jobs >= 30)
  claim every one in result {
    1 <= one.raw_place <= result.size and 1 <= one.fair_place <= result.size
  }

  // No place is shared, and a lower figure always has the better one.
  claim every a in result {
    every b in result {
      a.score == b.score or (a.raw_place != b.raw_place and a.fair_place != b.fair_place)
    }
  }

  claim every a in result {
    every b in result {
      if a.score.tally.rate() < b.score.tally.rate() { a.raw_place < b.raw_place }
    }
  }

  claim every a in result {
    every b in result {
      if a.score.tally.ratio() < b.score.tally.ratio() { a.fair_place < b.fair_place }
    }
  }

  judged = all.filter(one => one.verdict != :too_few)
  proof filter_same(all, one => one.verdict != :too_few, one => one.tally.jobs >= 30)
  raw = judged.sorted_by(one => one.tally.rate())
  fair = judged.sorted_by(one => one.tally.ratio())
  prove every later in 0..raw.size {
    every earlier in 0..later { not (raw[later].tally.rate() < raw[earlier].tally.rate()) }
  }

  prove every later in 0..fair.size {
    every earlier in 0..later {
      not (fair[later].tally.ratio() < fair[earlier].tally.ratio())
    }
  }

  ranked = judged.map(one => Standing {
    score: one,
    raw_place: place(one, raw),
    fair_place: place(one, fair),
  })

  // Each raw place is the score's position in a sorted list.
  prove every one in ranked {
    1 <= one.raw_place <= raw.size and identical(raw[one.raw_place - 1], one.score)
  }

  // The same goes for the fair places.
  prove every one in ranked {
    1 <= one.fair_place <= fair.size and identical(fair[one.fair_place - 1], one.score)
  }

  // Giving places neither drops a score nor changes one.
  prove ranked.map(one => one.score) == judged

  ranked
}

fn place(one: Score, order: [Score]) -> Int {
  1 + (order.find(one) else panic("sorting keeps every score"))
}

// Of those who clearly beat what was expected, the one whom the raw rate wrongs the most.
pub fn most_underrated(all: [Standing]) -> Standing? {
  claim if result is some(best) {
    all.has(best) and best.score.verdict == :below and rise(best) > 0
  }

  claim every one in all {
    if one.score.verdict == :below and rise(one) > 0 {
      result is some(best) and rise(best) >= rise(one)
    }
  }

  wronged = all.filter(one => one.score.verdict == :below and one.fair_place < one.raw_place)
  wronged.max_by(one => one.raw_place - one.fair_place)
}

pub spec fn rise(one: Standing) -> Int { one.raw_place - one.fair_place }

// Everyone who is praised: the most underrated, if there is one, and the others in the order given.
pub data Praise { featured: Standing?, others: List<Plumber> }

pub fn praise(all: [Score]) -> Praise {
  claim result.featured == most_underrated(standings(all))
  claim result.others
    == all
      .filter(one => one.verdict == :below and result.featured?.score.plumber != one.plumber)
      .map(one => one.plumber)

  // Nobody's good work goes unmentioned, and nobody else gets the credit.
  claim every plumber: Plumber {
    (result.featured?.score.plumber == plumber or result.others.has(plumber))
      == any one in all { one.plumber == plumber and one.verdict == :below }
  }

  featured = most_underrated(standings(all))
  others = all.filter(one => one.verdict == :below and featured?.score.plumber != one.plumber)
  Praise { featured, others: others.map(one => one.plumber) }
}
