// The job types, building ages and missing parts to click. Each is also a bar of its callback rate.
import ../dashboard
import ../records
import ../rules/filter { Choice }
import ../rules/norms { Record }
import ../rules/tally { fewest_jobs }
import ./words

live job_types = records.firm.job_types.map(job_type => Choice.job_type(job_type))
live ages = records.firm.ages.map(age => Choice.age(age))

live supplies =
  records.firm.parts.map(part => Choice.supply(:missing(part))) + [Choice.supply(:stocked)]

pub view Choices() {
  <section class="panel choices" aria-label="Choose which jobs to show">
    <Group title="Job type" choices={@job_types}/>
    <Group title="Building age" choices={@ages}/>
    <Group title="Missing part" choices={@supplies}/>
  </section>
}

view Group(title: Str, choices: [Choice]) {
  <div role="group" aria-label={title}>
    <p class="group-title"><b>{title}</b><span>"callback rate"</span></p>
    <div class="options">
      for at, choice in choices key at { <Option choice={choice}/> }
    </div>
  </div>
}

view Option(choice: Choice) {
  live record = dashboard.previews.get(choice) else Record {}

  <button
    class="plain choice"
    class.thin={@record.jobs < fewest_jobs}
    aria-label={choice.label()}
    aria-pressed={dashboard.chosen.choices.made.has(choice)}
    data-tip={words.record(@record)}
    on.click={dashboard.toggle(choice)}
  >
    <span class="bar" style.width="{@record.percent()}%"></span>
    <span class="label">{choice.label()}</span>
    <span class="rate">{words.rate(@record.callbacks, @record.jobs)}</span>
  </button>
}
