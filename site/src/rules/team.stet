// Scores each plumber's callbacks against those expected, in all and by job type.
import ./ledger { Job }
import ./norms { Norms }
import ./selections { done_by, of_type }
import ./tally { Tally, Verdict, one_callback }
import ./visit { Firm, JobType, Plumber }

pub type Score {
  pub readonly key plumber: Plumber,
  pub readonly tally: Tally,
  pub readonly verdict: Verdict,
}
  // Wherever a score is made, it can't flag or praise on only a few jobs.
  claim (@verdict == :too_few) == (@tally.jobs < 30)

pub fn Score.new(plumber: Plumber, tally: Tally) -> Score {
  Score { plumber, tally, verdict: tally.verdict() }
}

pub fn score(plumber: Plumber, jobs: [Job], usual: Norms) -> Score {
  Score(plumber, usual.tally(jobs.filter(job => job.plumber == plumber)))
}

// Compares each plumber's share of these jobs with what jobs of those kinds usually bring.
pub fn scores(jobs: [Job], usual: Norms, firm: Firm) -> List<Score> {
  claim result.map(one => one.plumber) == firm.plumbers
  claim every one in result {
    one.tally.jobs == jobs.count(job => job.plumber == one.plumber)
      and one.tally.callbacks
        == jobs.count(job => job.plumber == one.plumber and job.is_called_back)
  }

  claim every one in result {
    own = jobs.filter(job => job.plumber == one.plumber)
    one.tally.expected_millionths == usual.expected(own) and one.verdict == one.tally.verdict()
  }

  // Nobody is flagged on only a few jobs, and everyone else gets a verdict.
  claim every one in result {
    (one.verdict == :too_few) == (jobs.count(job => job.plumber == one.plumber) < 30)
  }

  // Nobody is said to need support for one slip, or for doing no worse than expected.
  claim every one in result {
    if one.verdict == :above {
      one.tally.callbacks >= 2
        and one.tally.callbacks * one_callback > one.tally.expected_millionths
    }
  }

  firm.plumbers.map(plumber => score(plumber, jobs, usual))
}

pub data Share { key job_type: JobType, tally: Tally }

// Splits one plumber's tally among the job types that they did.
pub fn mix_of_work(plumber: Plumber, jobs: [Job], usual: Norms, firm: Firm) -> List<Share> {
  spec done = done_by(plumber, jobs)
  claim every share in result {
    share.tally.jobs > 0 and usual.is_tally_of(share.tally, of_type(share.job_type, done))
  }

  claim every job_type in firm.job_types {
    of_type(job_type, done).is_empty() or any share in result { share.job_type == job_type }
  }

  own = jobs.filter(job => job.plumber == plumber)
  shares = firm.job_types.map(job_type => Share {
    job_type,
    tally: usual.tally(own.filter(job => job.kind.job_type == job_type)),
  })

  shares.filter(share => share.tally.jobs > 0)
}
