// Two league tables side by side, with a pipe from each plumber's raw place to their fair one.
import unicode
import ../dashboard
import ../rules/ranking { Standing }
import ../rules/tally { fewest_jobs }
import ./plumber_mark { PlumberMark }
import ./words

// These are in the units of the drawing's viewBox.
const width = 290
const middle = width / 2
const heading_level = 12
const row_height = 44

// The room that's added under the headings, and left under the last row.
const top_margin = 6
const bottom_margin = 12

// How far a pipe reaches to each side of the middle. It's shorter between stacked names.
const reach = 43
const stacked_reach = 23

// The space between a pipe's end and the text beside it.
const gap = 12

// What that leaves for a stacked name. ranking.css moves the raw names over by as much.
const name_room = middle - stacked_reach - gap

// A flange caps each end of a pipe, and laps over it so that no seam shows.
const flange_width = 5
const flange_height = 12
const flange_lap = 1

// These are in letters. If any name is too wide to go beside its figure, they're all stacked above
// theirs. A wider one is squeezed into its room, and in the end cut.
const widest_beside = 6
const widest_unsqueezed = 16
const widest_uncut = 24

pub view Ranking() {
  live unranked = dashboard.scores.filter(one => one.verdict == :too_few).map(one => one.plumber)
  live names = dashboard.standings.map(one => one.score.plumber.short_name)
  live is_stacked = @names.any(name => unicode.display_width(name) > widest_beside)

  <section class="panel ranking">
    <hgroup>
      <h2>"A fairer ranking"</h2>
      <p>"Best first. 1.00× is just what their jobs predict. Click anyone to see why."</p>
    </hgroup>
    if dashboard.standings.is_empty() {
      <p class="empty">"Nobody has enough of these jobs to be ranked."</p>
    } else {
      <div class="league">
        <svg
          class.stacked={@is_stacked}
          viewBox="0 0 {width} {level(dashboard.standings.size) + bottom_margin}"
          role="group"
          aria-label="Raw and fair rankings"
        >
          <text class="heading" x="0" y={heading_level}>"Raw callback rate"</text>
          <text class="heading" x={width} y={heading_level} text-anchor="end">
            "Actual ÷ expected"
          </text>
          for standing in dashboard.standings key standing.score.plumber {
            <Run standing={standing} is_stacked={@is_stacked}/>
          }
        </svg>
      </div>
    }
    if not @unranked.is_empty() {
      <p class="note">"Not ranked, with under {fewest_jobs} jobs: {words.names(@unranked)}."</p>
    }
  </section>
}

fn level(place: Int) -> Int { place * row_height + top_margin }

view Run(standing: Standing, is_stacked: Bool) {
  live plumber = standing.score.plumber
  live tally = standing.score.tally
  live from = level(standing.raw_place)
  live to = level(standing.fair_place)

  live half_length = if is_stacked { stacked_reach } else { reach }
  live (start, end) = (middle - @half_length, middle + @half_length)
  live pipe = "M{@start} {@from} C{middle} {@from} {middle} {@to} {@end} {@to}"

  <PlumberMark
    score={standing.score}
    class="run"
    aria-label="{@plumber.short_name}: place {standing.raw_place} raw, and {standing.fair_place} against expected"
  >
    <path class="casing" d={@pipe}/>
    <path class="bore" d={@pipe}/>
    <g class="raw" transform="translate(0 {@from})">
      <Name name={@plumber.short_name} x={0}/>
      <text class="figure" x={@start - gap}>{words.rate(@tally.callbacks, @tally.jobs)}</text>
      <Flange x={@start + flange_lap - flange_width}/>
    </g>
    <g class="fair" transform="translate(0 {@to})">
      <Flange x={@end - flange_lap}/>
      <Name name={@plumber.short_name} x={@end + gap}/>
      <text class="figure" x={if is_stacked { @end + gap } else { width }}>
        {words.ratio(@tally)}
      </text>
    </g>
  </PlumberMark>
}

view Flange(x: Int) {
  <rect x={x} y={-flange_height / 2} width={flange_width} height={flange_height} rx="1.5"/>
}

view Name(name: Str, x: Int) {
  letters = unicode.display_width(name)

  <text
    class="name"
    x={x}
    textLength={if letters > widest_unsqueezed { some(name_room) } else { none }}
    lengthAdjust="spacingAndGlyphs"
    data-tip={if letters > widest_uncut { some(name) } else { none }}
  >
    {unicode.truncate(name, widest_uncut)}
  </text>
}
