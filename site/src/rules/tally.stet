// Decides when a gap between actual and expected callbacks is worth a flag.

// Nobody, and no part, is judged on fewer jobs than this.
pub const fewest_jobs = 30

// Expected callbacks are kept in millionths, so that a verdict is whole-number arithmetic.
pub const one_callback = 1_000_000

pub data Tally { jobs: Size, callbacks: Size, expected_millionths: Size }

pub type Verdict = above | as_expected | below | too_few

pub fn Tally.expected(self) -> F64 { F64(@expected_millionths) / F64(one_callback) }

// How far a drawing has to reach to show both the actual and the expected callbacks.
pub fn Tally.larger_count(self) -> F64 { max(F64(@callbacks), @expected()) }

// The raw share of the jobs that were called back.
pub fn Tally.rate(self) -> F64 {
  if @jobs == 0 { 0.0 } else { F64(@callbacks) / F64(@jobs) }
}

// How many more callbacks there were than expected. It's negative if there were fewer.
pub fn Tally.excess(self) -> F64 { F64(@callbacks) - @expected() }

// Callbacks for each one that was expected. If none were expected, there's no gap to measure.
pub fn Tally.ratio(self) -> F64 {
  if @expected_millionths == 0 { 1.0 } else { F64(@callbacks) / @expected() }
}

// The square root of a count of chance events has a standard deviation of about a half. So a flag
// needs the roots of the actual and expected counts to be more than 1 apart. Adding a callback on
// the low side is the usual correction for small counts.
pub fn Tally.verdict(self) -> Verdict {
  claim (result == :too_few) == (@jobs < 30)
  claim if result == :above {
    @callbacks >= 2 and @callbacks * one_callback > @expected_millionths
  }

  claim if result == :below { @callbacks * one_callback < @expected_millionths }

  // A plain problem, of twelve or more callbacks and twice the number expected, is never missed.
  claim if @jobs >= 30
      and @callbacks >= 12
      and @callbacks * one_callback >= 2 * @expected_millionths {
    result == :above
  }

  if @jobs < fewest_jobs { return :too_few }
  actual = @callbacks * one_callback
  if is_clearly_more(actual, @expected_millionths) { return :above }
  if is_clearly_more(@expected_millionths, actual + one_callback) { :below } else { :as_expected }
}

// Whether √high > √low + 1, for counts in millionths. Squaring twice gets rid of the roots.
fn is_clearly_more(high: Size, low: Size) -> Bool {
  gap = i128(high) - low - one_callback
  gap > 0 and gap * gap > 4 * i128(low) * one_callback
}

// The fewest and the most callbacks that `verdict` puts down to luck, for drawing. The lower one is
// negative where even a clean record could be luck.
pub fn luck_range(expected: F64) -> (F64, F64) {
  root = expected.sqrt()
  (max(root - 1.0, 0.0).powi(2) - 1.0, (root + 1.0).powi(2))
}
