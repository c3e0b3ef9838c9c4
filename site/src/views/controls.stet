// The controls for the callback period, the sample and the date.
import icons { Icon }
import ../records
import ./words

const periods: List<Size> = [14, 30, 60, 90]

pub view Masthead() {
  <header class="masthead dark">
    <h1><Icon name={icons.wrench}/>"Plumbing Return Visits"</h1>
    <p class="sample">
      "Invented year no. {records.sample}"
      if records.sample != 1 {
        <button class="link" on.click={records.open_sample(1)}>"Back to the first"</button>
      }
    </p>
    <div class="period">
      <span id="period-label">"Callback period"</span>
      <div class="segmented" role="group" aria-labelledby="period-label">
        for days in periods {
          <button aria-pressed={records.period == days} on.click={records.set_period(days)}>
            "{days} days"
          </button>
        }
      </div>
    </div>
    <button on.click={records.open_sample(records.sample + 1)}>
      <Icon name={icons.dices}/>"Invent another year"
    </button>
  </header>
}

pub view Timeline() {
  <div class="timeline">
    <button
      class="small"
      on.click={if records.is_replaying { records.pause() } else { records.play() }}
    >
      if records.is_replaying {
        <Icon name={icons.pause}/>"Pause"
      } else {
        <Icon name={icons.play}/>
        if records.today == records.span.last_day { "Replay the year" } else { "Play on" }
      }
    </button>
    <input
      type="range"
      aria-label="Read the records up to"
      aria-valuetext={words.date(records.today, records.span)}
      min="0"
      max={records.span.last_day}
      value={records.today}
      on.input={records.go_to(value)}
    />
    <span class="today">"Up to {words.date(records.today, records.span)}"</span>
  </div>
}
