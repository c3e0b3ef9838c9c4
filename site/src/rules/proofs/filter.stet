// Shows that counting a job toward its three choices previews what each of them would show.
part of filter

spec fn Filter.would_show(self, choice: Choice, job: Job) -> Bool {
  choice.describes(job)
    and not @is_too_early(job)
    and every other in @choices.made { other.group() == choice.group() or other.describes(job) }
}

spec fn Filter.counts_as_shown(self, choice: Choice, jobs: [Job]) -> Bool {
  chosen = Filter { ..self, choices: @choices.choosing(choice) }
  chosen.apply(jobs) == jobs.filter(job => @would_show(choice, job))
}

proof fn shown_by_choosing(filter: Filter, choice: Choice, jobs: [Job]) {
  claim filter.counts_as_shown(choice, jobs)

  chosen = Filter { ..filter, choices: filter.choices.choosing(choice) }
  filter_same(jobs, job => chosen.shows(job), job => filter.would_show(choice, job))
}
