// Two league tables side by side, with a pipe from each plumber's raw place to their fair one.
import ../dashboard
import ../rules/tally { fewest_jobs }
import ../rules/team { Standing }
import ./words

const row_height = 44

pub view Ranking() {
  live unranked = dashboard.scores.filter(one => one.verdict == :too_few).map(one => one.plumber)

  <section class="panel ranking">
    <hgroup>
      <h2>"A fairer ranking"</h2>
      <p>"Best first. 1.00× is just what their jobs predict. Click anyone to see why."</p>
    </hgroup>
    if dashboard.standings.is_empty() {
      <p class="empty">"Nobody has enough of these jobs to be ranked."</p>
    } else {
      <svg
        viewBox="0 0 290 {level(dashboard.standings.size) + 12}"
        role="group"
        aria-label="Raw and fair rankings"
      >
        <text class="heading" x="0" y="12">"Raw callback rate"</text>
        <text class="heading" x="290" y="12" text-anchor="end">"Actual ÷ expected"</text>
        for standing in dashboard.standings key standing.score.plumber {
          <Run standing={standing}/>
        }
      </svg>
    }
    if not @unranked.is_empty() {
      <p class="note">"Not ranked, with under {fewest_jobs} jobs: {words.names(@unranked)}."</p>
    }
  </section>
}

fn level(place: Int) -> Int { place * row_height + 6 }

view Run(standing: Standing) {
  live plumber = standing.score.plumber
  live tally = standing.score.tally
  live from = level(standing.raw_place)
  live to = level(standing.fair_place)

  <g
    class="run tone-{standing.score.verdict.name}"
    class.dimmed={dashboard.is_dimmed(@plumber)}
    role="button"
    tabindex="0"
    aria-label="{@plumber.short_name}: place {standing.raw_place} raw, and {standing.fair_place} against expected"
    data-plumber={words.tag(@plumber)}
    on.click={dashboard.open_profile(@plumber)}
    on.keydown.enter.prevent={dashboard.open_profile(@plumber)}
    on.keydown.space.prevent={dashboard.open_profile(@plumber)}
    on.pointerenter={dashboard.point_at(@plumber)}
    on.pointerleave={dashboard.point_at(none)}
  >
    <path class="casing" d="M102 {@from} C145 {@from} 145 {@to} 188 {@to}"/>
    <path class="bore" d="M102 {@from} C145 {@from} 145 {@to} 188 {@to}"/>
    <g class="raw" transform="translate(0 {@from})">
      <text>{@plumber.short_name}</text>
      <text class="figure" x="90">{words.rate(@tally.callbacks, @tally.jobs)}</text>
      <rect x="98" y="-6" width="5" height="12" rx="1.5"/>
    </g>
    <g class="fair" transform="translate(0 {@to})">
      <rect x="187" y="-6" width="5" height="12" rx="1.5"/>
      <text x="200">{@plumber.short_name}</text>
      <text class="figure" x="290">{words.ratio(@tally)}</text>
    </g>
  </g>
}
