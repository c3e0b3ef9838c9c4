// The plot of each plumber's actual callbacks against the expected ones.
import ../dashboard
import ../records
import ../rules/tally { Verdict }
import ../rules/team { Score }
import ./controls { Timeline }
import ./date_box { DateBox }
import ./plot_layout { Point, Scale, bottom, dot_radius, height, left, right, top, width }
import ./plumber_mark { PlumberMark }
import ./words

// With more dots than this, they're drawn smaller.
const roomy = 15

pub view Plot() {
  live shown = dashboard.scores.filter(one => one.tally.jobs > 0)
  live scale = Scale(@shown.map(one => one.tally.larger_count()).max() else 0.0)
  live dots = lay_out(@shown, @scale)

  <section class="panel plot">
    <header>
      <hgroup>
        <h2>"Actual against expected returns"</h2>
        <p role="status">
          "{words.scope(dashboard.chosen, records.span)} · {words.count(dashboard.jobs.size, "job")}"
        </p>
      </hgroup>
      <button
        class="small"
        disabled={dashboard.chosen.is_empty()}
        on.click={dashboard.show_all_jobs()}
      >
        "Show all work"
      </button>
    </header>
    <svg
      viewBox="0 0 {width} {height}"
      class.crowded={@dots.size > roomy}
      role="group"
      aria-label="Plumbers, by actual and expected callbacks"
    >
      <LuckBand scale={@scale}/>
      <Axes scale={@scale}/>
      <MainPipe/>
      for dot in @dots key dot.score.plumber { <Riser dot={dot}/> }
      for dot in @dots key dot.score.plumber { <Marker dot={dot}/> }
    </svg>
    if dashboard.all_jobs.is_empty() {
      <p class="nothing">"No job has had its full callback period yet."</p>
    } else if dashboard.all_jobs.all(job => dashboard.chosen.is_too_early(job)) {
      <p class="nothing">"No counted job was done on or after that date."</p>
    } else if @shown.is_empty() {
      <p class="nothing">"No counted job fits these choices."</p>
    }
    <Legend/>
    <Timeline/>
    <DateBox/>
  </section>
}

// `foot` is where the plumber would be with exactly the expected callbacks.
data Dot { score: Score, center: Point, foot: Point, name_offset: Point? }

fn lay_out(scores: [Score], scale: Scale) -> List<Dot> {
  centers = scores.map(one => scale.point(one.tally.expected(), F64(one.tally.callbacks)))
  feet = scores.map(one => scale.point(one.tally.expected(), one.tally.expected()))
  offsets = plot_layout.place_names(centers, scores.map(one => one.plumber.short_name))
  List.filled_by(scores.size, at => Dot {
    score: scores[at],
    center: centers[at],
    foot: feet[at],
    name_offset: offsets[at],
  })
}

view LuckBand(scale: Scale) {
  live corners = scale.luck_outline().map(corner => "{corner.x} {corner.y}").join(" L")

  <clipPath id="plot-area">
    <rect x={left} y={top} width={right - left} height={bottom - top}/>
  </clipPath>
  <path class="luck" d="M{@corners} Z" clip-path="url(#plot-area)"/>
}

view Axes(scale: Scale) {
  <g class="axes" class.thousands={scale.step * scale.steps >= 1000} aria-hidden="true">
    for tick in scale.ticks() {
      at = scale.point(F64(tick), F64(tick))
      <path d="M{left} {at.y} H{right} M{at.x} {top} V{bottom}"/>
      <text class="y-tick" x={left - 14.0} y={at.y}>"{tick}"</text>
      <text class="x-tick" x={at.x} y={bottom + 22.0}>"{tick}"</text>
    }
    <text class="title" x={(left + right) / 2.0} y={height - 9.0}>"Callbacks expected"</text>
    <text class="title" transform="translate(8 {(top + bottom) / 2.0}) rotate(-90)">
      "Actual callbacks"
    </text>
    <text class="hint" x={left + 4.0} y={top - 14.0}>"More returns than expected"</text>
    <text class="hint" x={right - 12.0} y={bottom - 20.0} text-anchor="end">
      "Fewer returns than expected"
    </text>
  </g>
}

// The line on which actual equals expected, drawn as a copper pipe.
view MainPipe() {
  <path class="pipe" d="M{left} {bottom} L{right} {top}"/>
  <path class="shine" d="M{left} {bottom - 1.5} L{right} {top - 1.5}"/>
}

view Riser(dot: Dot) {
  <path
    class="riser tone-{dot.score.verdict.name}"
    class.dimmed={dashboard.is_dimmed(dot.score.plumber)}
    d="M{dot.foot.x} {dot.foot.y} V{dot.center.y}"
  />
  <circle class="joint" cx={dot.foot.x} cy={dot.foot.y} r="5"/>
}

view Marker(dot: Dot) {
  live plumber = dot.score.plumber
  live summary = "{@plumber.full_name}: {words.comparison(dot.score.tally)}, on {words.count(dot.score.tally.jobs, "job")}"

  <PlumberMark
    score={dot.score}
    class="marker"
    transform="translate({dot.center.x} {dot.center.y})"
    aria-label={@summary}
    data-tip={@summary}
  >
    <circle r={dot_radius}/>
    <text class="initial">{words.initial(@plumber)}</text>
    if dot.name_offset is some(offset) {
      <text class="name" x={offset.x} y={offset.y}>{@plumber.short_name}</text>
    }
  </PlumberMark>
}

view Legend() {
  <ul class="legend">
    <li><i class="pipe-key"></i>"As expected"</li>
    for verdict in Verdict.all {
      <li><i class="tone-{verdict.name}"></i>{words.verdict(verdict)}</li>
    }
  </ul>
}
