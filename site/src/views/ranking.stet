// Two league tables side by side, with a pipe from each plumber's raw place to their fair one.
import unicode
import ../dashboard
import ../rules/ranking { Standing }
import ../rules/tally { fewest_jobs }
import ./plumber_mark { PlumberMark }
import ./words

const row_height = 44

// These are widths in letters. A short name fits beside its figure, and a long one above it. One
// that's longer still is squeezed, and in the end cut.
const short_name = 6
const long_name = 16
const longest_name = 24

pub view Ranking() {
  live unranked = dashboard.scores.filter(one => one.verdict == :too_few).map(one => one.plumber)
  live is_stacked =
    dashboard.standings.any(one => unicode.display_width(one.score.plumber.short_name) > short_name)

  <section class="panel ranking">
    <hgroup>
      <h2>"A fairer ranking"</h2>
      <p>"Best first. 1.00× is just what their jobs predict. Click anyone to see why."</p>
    </hgroup>
    if dashboard.standings.is_empty() {
      <p class="empty">"Nobody has enough of these jobs to be ranked."</p>
    } else {
      <div class="league">
        <svg
          class.stacked={@is_stacked}
          viewBox="0 0 290 {level(dashboard.standings.size) + 12}"
          role="group"
          aria-label="Raw and fair rankings"
        >
          <text class="heading" x="0" y="12">"Raw callback rate"</text>
          <text class="heading" x="290" y="12" text-anchor="end">"Actual ÷ expected"</text>
          for standing in dashboard.standings key standing.score.plumber {
            <Run standing={standing} is_stacked={@is_stacked}/>
          }
        </svg>
      </div>
    }
    if not @unranked.is_empty() {
      <p class="note">"Not ranked, with under {fewest_jobs} jobs: {words.names(@unranked)}."</p>
    }
  </section>
}

fn level(place: Int) -> Int { place * row_height + 6 }

view Run(standing: Standing, is_stacked: Bool) {
  live plumber = standing.score.plumber
  live tally = standing.score.tally
  live from = level(standing.raw_place)
  live to = level(standing.fair_place)

  // The pipe runs from `start` to `end`, and is shorter between long names.
  live (start, end) = if is_stacked { (122, 168) } else { (102, 188) }
  live pipe = "M{@start} {@from} C145 {@from} 145 {@to} {@end} {@to}"

  <PlumberMark
    score={standing.score}
    class="run"
    aria-label="{@plumber.short_name}: place {standing.raw_place} raw, and {standing.fair_place} against expected"
  >
    <path class="casing" d={@pipe}/>
    <path class="bore" d={@pipe}/>
    <g class="raw" transform="translate(0 {@from})">
      <Name name={@plumber.short_name} x={0}/>
      <text class="figure" x={@start - 12}>{words.rate(@tally.callbacks, @tally.jobs)}</text>
      <rect x={@start - 4} y="-6" width="5" height="12" rx="1.5"/>
    </g>
    <g class="fair" transform="translate(0 {@to})">
      <rect x={@end - 1} y="-6" width="5" height="12" rx="1.5"/>
      <Name name={@plumber.short_name} x={@end + 12}/>
      <text class="figure" x={if is_stacked { @end + 12 } else { 290 }}>
        {words.ratio(@tally)}
      </text>
    </g>
  </PlumberMark>
}

view Name(name: Str, x: Int) {
  width = unicode.display_width(name)

  <text
    class="name"
    x={x}
    textLength={if width > long_name { some(110) } else { none }}
    lengthAdjust="spacingAndGlyphs"
    data-tip={if width > longest_name { some(name) } else { none }}
  >
    {unicode.truncate(name, longest_name)}
  </text>
}
