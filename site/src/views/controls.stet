// The masthead, which sets the callback period, invents a year and opens or downloads visits, and
// the timeline, whose slider and replay set how far the records are read.
import icons { Icon }
import uploads
import ../file/download
import ../opening
import ../records
import ./words

const periods: List<Size> = [14, 30, 60, 90]

pub view Masthead() {
  <header class="masthead dark">
    <h1><Icon name={icons.wrench}/>"Plumbing Return Visits"</h1>
    <Source/>
    <div class="period">
      <span id="period-label">"Callback period"</span>
      <div class="segmented" role="group" aria-labelledby="period-label">
        for days in periods {
          <button aria-pressed={records.period == days} on.click={records.set_period(days)}>
            "{days} days"
          </button>
        }
      </div>
    </div>
    <div class="actions">
      if records.file is none {
        <button on.click={records.open_sample(records.sample + 1)}>
          <Icon name={icons.dices}/>"Invent another year"
        </button>
      } else {
        <button on.click={opening.go_back()}>
          <Icon name={icons.undo_2}/>"Back to invented visits"
        </button>
      }
      <uploads.FileButton
        accept=".csv,text/csv"
        multiple={false}
        aria-busy={opening.open.running}
        on.files={for file in value { opening.open(file) }}
      >
        <Icon name={icons.folder_open}/>"Open visits"
      </uploads.FileButton>
      <button on.click={download_visits()}><Icon name={icons.download}/>"Download visits"</button>
    </div>
  </header>
}

fn download_visits() {
  name = "visits-to-{records.span.date_of(records.today)}.csv"
  Files.download(Files.from_bytes(name, "text/csv", download.text_of(records.books, records.span)))
}

view Source() {
  <p class="sample" class.own={records.file is not none} aria-live="polite">
    if records.file is some(file) {
      <b>{file.name}</b>
      <span>{words.notice(file.intake)}</span>
    } else {
      "Invented year no. {records.sample}"
      if records.sample != 1 {
        <button class="link" on.click={records.open_sample(1)}>"Back to the first"</button>
      }
    }
  </p>
}

pub view Timeline() {
  <div class="timeline" class.own={records.file is not none}>
    <button
      class="small"
      on.click={if records.is_replaying { records.pause() } else { records.play() }}
    >
      if records.is_replaying {
        <Icon name={icons.pause}/>"Pause"
      } else {
        <Icon name={icons.play}/>
        if records.today < records.span.last_day {
          "Play on"
        } else if records.file is none {
          "Replay the year"
        } else {
          "Replay the records"
        }
      }
    </button>
    <input
      type="range"
      aria-label="Read the records up to"
      aria-valuetext={words.date(records.today, records.span)}
      min="0"
      max={records.span.last_day}
      value={records.today}
      on.input={records.go_to(value)}
    />
    <span class="today">"Up to {words.date(records.today, records.span)}"</span>
  </div>
}
