// Explains the sums, beside the rates that the expected callbacks come from.
import fields
import extra/data_table { Column, column }
import ../dashboard
import ../file/refusal { Limit }
import ../file/sheet
import ../records
import ../rules/norms { Record, fewest_by_others }
import ../rules/tally { fewest_jobs }
import ../rules/visit { BuildingAge, JobType, Kind }
import ./words

pub view Method() {
  <div class="method">
    <ol>
      <li>
        <b>"Link the returns. "</b>
        "A call to the same address and fixture within {records.period} days is a return. "
        "It’s linked to the last job there, and to no other."
      </li>
      <li>
        <b>"Leave out what can’t be judged. "</b>
        "Planned second visits never count. Nor does a job until it’s {records.period} days old, "
        "even if it has already come back."
      </li>
      <li>
        <b>"Add up what’s expected. "</b>
        "Each job carries the other plumbers’ rate for its type and its building’s age. "
        "Ten jobs at 40% and ten at 5% should bring 4.5 callbacks."
      </li>
      <li>
        <b>"Allow for luck. "</b>
        "With 16 expected, anything from 8 to 25 could be luck. That’s the plot’s blue band. "
        "A flag needs a dot outside it, and at least {fewest_jobs} jobs."
      </li>
      <li>
        <b>"Then talk. "</b>
        "Click through enough choices, and someone will land outside the band by chance. "
        "A flag is a reason to ask, and doesn’t prove anything."
      </li>
    </ol>
    <NormalRates/>
    <YourOwnFile/>
  </div>
}

view YourOwnFile() {
  <div class="own-file">
    <h3>"Opening your own visits"</h3>
    <p>
      "“Open visits” reads a CSV file in UTF-8, and nothing is sent or saved. "
      "Its first row names these eight columns, in any order. Others are ignored. "
      "“Download visits” gives a file to start from."
    </p>
    <dl>
      for one in sheet.Column.all {
        <dt>{one.heading}</dt><dd>"Write {words.wanted(one)}."</dd>
      }
    </dl>
    <p>
      "Capitals and extra spaces never matter, but nothing else is guessed: “Elm St” isn’t “Elm Street”. "
      "An empty building age shows as “Unknown”. A row that repeats an earlier one is left out, "
      "and so is a planned visit after the last unplanned one. "
      "If your spreadsheet rewrites the dates, give their column the format yyyy-mm-dd."
    </p>
    <p>"A file may have up to {words.series(Limit.all.map(words.limit))}."</p>
  </div>
}

pub data Line { job_type: JobType }
pub Line is fields.Fields

fn columns() -> List<Column> {
  ages = records.firm.ages.map(age => column(age.name, age.label, numeric: true, has_data: false))
  [column("job_type.label", "Job type", sortable: false)] + ages
}

view NormalRates() {
  live lines = records.firm.job_types.map(job_type => Line { job_type })
  live table = data_table.table(@lines, line => line.job_type.label, columns())

  <div class="rates">
    <hgroup>
      <h3>"What each kind of job normally brings"</h3>
      <p>"The whole team’s rates, from all the jobs that count, whatever is chosen above."</p>
    </hgroup>
    <data_table.Table table={@table} label="Normal callback rates" cards={false}>
      view cell(line, field) {
        if BuildingAge.from_name(field) is some(age) {
          <Rate record={dashboard.usual.record(Kind { job_type: line.job_type, age })}/>
        } else {
          <span class="any-name">{line.job_type.label}</span>
        }
      }
    </data_table.Table>
    <p class="note">
      "A plumber’s expected figure differs from these rates, because it leaves out their own jobs, "
      "which would hide both weakness and skill. "
      "Where the others did under {fewest_by_others} jobs of a kind, it uses the rate shown here."
    </p>
  </div>
}

view Rate(record: Record) {
  <span
    class="heat"
    style.background-color="rgb(192 122 69 / {record.percent()}%)"
    data-tip={words.record(record)}
  >
    {words.rate(record.callbacks, record.jobs)}
  </span>
}
