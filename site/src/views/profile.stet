// One plumber's figures: where their callbacks came from, and what might help.
import icons { Icon }
import locale
import extra/data_table { column }
import widgets/dialog
import ../dashboard
import ../records
import ../rules/advice { Support }
import ../rules/tally { fewest_jobs }
import ../rules/team { Score }
import ../rules/visit { Plumber }
import ./history { AddressButton }
import ./team_table { VerdictBadge }
import ./visit_log
import ./words

pub view Profile() {
  score = dashboard.opened_score else return

  <dialog.Sheet
    side={:right}
    class="profile"
    aria-label={score.plumber.full_name}
    on.close={dashboard.close_profile()}
  >
    <header class="dialog-top">
      <hgroup>
        <h2>{score.plumber.full_name}</h2>
        <p>
          <VerdictBadge verdict={score.verdict}/>" {words.scope(dashboard.chosen, records.span)}"
        </p>
      </hgroup>
      <button
        class="ghost icon"
        aria-label="Close the profile"
        on.click={dashboard.close_profile()}
      >
        <Icon name={icons.x}/>
      </button>
    </header>
    <dl class="figures">
      <div><dt>"Jobs"</dt><dd>{score.tally.jobs.with_commas()}</dd></div>
      <div><dt>"Callbacks"</dt><dd>"{score.tally.callbacks}"</dd></div>
      <div><dt>"Expected"</dt><dd>{words.expected(score.tally)}</dd></div>
    </dl>
    <Reading score={score}/>
    if score.tally.jobs > 0 {
      <MixOfWork plumber={score.plumber}/>
      <Callbacks plumber={score.plumber}/>
    }
  </dialog.Sheet>
}

view Reading(score: Score) {
  <p class="reading tone-{score.verdict.name}">
    match score.verdict {
      :too_few => "Nobody is judged on under {fewest_jobs} jobs, however they went."
      :as_expected => {
        shares = team.mix_of_work(score.plumber, dashboard.jobs, dashboard.usual, records.firm)
        beyond = shares
          .filter(share => share.tally.verdict() is :above | :below)
          .map(share => words.in_sentence(share.job_type))
        "The overall gap is small enough to be luck."
        if not beyond.is_empty() { " That can’t be said of {words.series(beyond)}." }
      }
      :below => "That’s clearly fewer callbacks than these kinds of jobs normally bring."
      :above => {
        support = advice.support_for(score, dashboard.jobs, dashboard.usual, records.firm)
        <b>{words.advice(support)}</b>" {evidence(support)}"
      }
    }
  </p>
}

fn evidence(support: Support) -> Text {
  match support {
    :restock(tally, _) => "Jobs with a part missing brought {words.comparison(tally)}."
    :check_van(tally, _) => "Jobs with a part missing brought {words.comparison(tally)}. That’s most of the gap, but too little to be sure of the cause."
    :coach(weakest, _) => "Those jobs brought {words.comparison(weakest.tally)}."
    :review => "Neither missing parts nor any one job type clearly explains the gap."
  }
}

view MixOfWork(plumber: Plumber) {
  live shares = team.mix_of_work(plumber, dashboard.jobs, dashboard.usual, records.firm)
  live longest = @shares.map(one => max(one.tally.larger_count(), 1.0)).max() else 1.0

  <div>
    <h3>"Callbacks by job type"</h3>
    <p class="note">"The bar is what happened, and the copper mark is what was expected."</p>
    <ul class="mix">
      for share in @shares {
        tally = share.tally
        <li class="tone-{tally.verdict().name}">
          <span>{share.job_type.label}<small>" {words.count(tally.jobs, "job")}"</small></span>
          <span class="track">
            <i class="actual" style.width="{percent_of(F64(tally.callbacks), @longest)}%"></i>
            <i class="expected" style.left="{percent_of(tally.expected(), @longest)}%"></i>
          </span>
          <span class="counts"><b>"{tally.callbacks}"</b>" vs {words.expected(tally)}"</span>
        </li>
      }
    </ul>
  </div>
}

fn percent_of(part: F64, whole: F64) -> Int {
  (100.0 * part / whole).round().to_int_clamped(0, 100)
}

view Callbacks(plumber: Plumber) {
  live failed = dashboard.jobs.filter(job => job.plumber == plumber and job.is_called_back)
  live lines = @failed.map(job => visit_log.line_for(records.books, records.span, job.at))
  live columns = [
    column("site.address", "Address"),
    column("job_type", "Job type"),
    column("date", "Date"),
    column("days_to_return", "Days to return"),
  ]
  live table = data_table.table(@lines, line => "{line.at}", @columns, default_sort: "-date")

  <div class="stack">
    <h3>"The jobs that came back"</h3>
    <data_table.Table table={@table} label="Callbacks" empty="None of these jobs came back.">
      view cell(line, field) {
        match field {
          "site.address" => <AddressButton site={line.site}/>
          "date" => "{locale.date(line.date)}"
          else => "{@table.cell_text(line, field)}"
        }
      }
    </data_table.Table>
    <data_table.Footer table={@table} label="Pages of callbacks"/>
  </div>
}
