// Decides when a gap between actual and expected callbacks is worth a flag.

// Nobody, and no part, is judged on fewer jobs than this.
pub const fewest_jobs = 30

// Expected callbacks are kept in millionths, so that a verdict is whole-number arithmetic.
pub const one_callback = 1_000_000

pub data Tally { jobs: Size, callbacks: Size, expected_millionths: Size }

pub type Verdict = above | as_expected | below | too_few

pub fn Tally.expected(self) -> F64 { F64(@expected_millionths) / F64(one_callback) }

// How far a drawing has to reach to show both the actual and the expected callbacks.
pub fn Tally.larger_count(self) -> F64 { max(F64(@callbacks), @expected()) }

// The raw share of the jobs that were called back.
pub fn Tally.rate(self) -> F64 {
  if @jobs == 0 { 0.0 } else { F64(@callbacks) / F64(@jobs) }
}

// How many more callbacks there were than expected. It's negative if there were fewer.
pub fn Tally.excess(self) -> F64 { F64(@callbacks) - @expected() }

// The same gap with nothing lost to rounding, for choosing between tallies.
pub fn Tally.excess_millionths(self) -> Int {
  claim result == @callbacks * 1_000_000 - @expected_millionths

  @callbacks * one_callback - @expected_millionths
}

// Callbacks for each one that was expected. If the others had none, then a clean record is just as
// expected, and any callback is worse than every other ratio.
pub fn Tally.ratio(self) -> F64 {
  if @expected_millionths == 0 {
    return if @callbacks == 0 { 1.0 } else { F64.infinity() }
  }

  // It's rounded only once, so that equal fractions give equal floats, and tie.
  F64(@callbacks) * F64(one_callback) / F64(@expected_millionths)
}

// The square root of a count of chance events has a standard deviation of about a half. So a flag
// needs the roots of the actual and expected counts to be more than 1 apart. Adding a callback on
// the low side is the usual correction for small counts.
pub fn Tally.verdict(self) -> Verdict {
  claim never panics
  claim (result == :too_few) == (@jobs < 30)
  claim if result == :above {
    @callbacks >= 2 and @callbacks * one_callback > @expected_millionths
  }

  claim if result == :below { @callbacks * one_callback < @expected_millionths }

  // Each job's rate was rounded down, by under a millionth. No flag rests on what that lost.
  claim if result == :above {
    every lost in 0..=@jobs {
      is_beyond_luck(@callbacks * 1_000_000, @expected_millionths + lost)
    }
  }

  // A plain problem, of twelve or more callbacks and twice the number expected, is never missed.
  // Past 70,000 jobs, the allowance for rounding could hide the very smallest.
  claim if 30 <= @jobs <= 70_000
      and @callbacks >= 12
      and @callbacks * one_callback >= 2 * @expected_millionths {
    result == :above
  }

  // Nor is plainly good work: no callbacks where over four were expected, or at most half of an
  // expected seventeen or more.
  claim if @jobs >= 30 and @callbacks == 0 and @expected_millionths > 4_000_000 { result == :below }
  claim if @jobs >= 30
      and @expected_millionths >= 17_000_000
      and 2 * @callbacks * 1_000_000 <= @expected_millionths {
    result == :below
  }

  // These are the exact edges of luck.
  claim (result == :above)
    == (@jobs >= 30 and is_beyond_luck(@callbacks * 1_000_000, @expected_millionths + @jobs))
  claim (result == :below)
    == (@jobs >= 30 and is_beyond_luck(@expected_millionths, (@callbacks + 1) * 1_000_000))

  if @jobs < fewest_jobs { return :too_few }
  actual = i128(@callbacks) * one_callback
  most_expected = @expected_millionths + @jobs
  if is_clearly_more(actual, most_expected) { return :above }
  if is_clearly_more(@expected_millionths, actual + one_callback) { :below } else { :as_expected }
}

// Whether there were no more callbacks than expected, on enough jobs to say so. Each job's rate was
// rounded down, by under a millionth, and that mustn't turn a tie into a miss.
pub fn Tally.is_on_track(self) -> Bool {
  claim result
    == (@jobs >= 30
      and any lost in 0..@jobs { @callbacks * 1_000_000 <= @expected_millionths + lost })

  // Nobody gets good news on only a few jobs, or beside a flag.
  claim if result { @verdict() is :as_expected | :below }

  @jobs >= fewest_jobs and @excess_millionths() < @jobs
}

// √high − √low > 1, for counts in millionths. It's squared another way than in `is_clearly_more`,
// so that a slip in the algebra can't be in both.
pub spec fn is_beyond_luck(high: Int, low: Int) -> Bool {
  high - low > 1_000_000
    and (high - low) * (high - low) + 1_000_000 * 1_000_000 > 2_000_000 * (high + low)
}

// Having fewer callbacks, or harder jobs, never brings a flag and never loses praise.
pub proof fn better_work_is_never_judged_worse(worse: Tally, better: Tally) {
  require better.jobs == worse.jobs and better.callbacks <= worse.callbacks
  require better.expected_millionths >= worse.expected_millionths
  claim if better.verdict() == :above { worse.verdict() == :above }
  claim if worse.verdict() == :below { better.verdict() == :below }

  (fewer, more) = (better.callbacks * 1_000_000, worse.callbacks * 1_000_000)
  (easier, harder) = (worse.expected_millionths, better.expected_millionths)
  wider_gap_is_beyond_luck(fewer, harder + better.jobs, more, easier + worse.jobs)
  wider_gap_is_beyond_luck(easier, more + 1_000_000, harder, fewer + 1_000_000)
}

proof fn wider_gap_is_beyond_luck(high: Int, low: Int, higher: Int, lower: Int) {
  require high <= higher and 0 <= lower <= low
  claim if is_beyond_luck(high, low) { is_beyond_luck(higher, lower) }
}

// Whether √high > √low + 1, for counts in millionths. Squaring twice gets rid of the roots, and
// leaves gap² > 4 × low. Dividing that by the gap keeps it from overflowing.
fn is_clearly_more(high: i128, low: i128) -> Bool {
  require low >= 0
  claim result == is_beyond_luck(high, low)

  gap = high - low - one_callback
  gap > 0 and gap > 4 * low * one_callback / gap
}

// The fewest and the most callbacks that `verdict` puts down to luck, for drawing. The lower one is
// negative where even a clean record could be luck.
pub fn luck_range(expected: F64) -> (F64, F64) {
  root = expected.sqrt()
  (max(root - 1.0, 0.0).powi(2) - 1.0, (root + 1.0).powi(2))
}
