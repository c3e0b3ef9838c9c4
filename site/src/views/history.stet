// The story of one fixture: each visit to it, how they're linked, and what counted.
import icons { Icon }
import widgets/dialog
import ../records
import ../rules/ledger { Ledger }
import ../rules/logbook { Span }
import ../rules/visit { Site }
import ./words

// A file may have thousands of visits to one fixture, which are slow to draw. So a long story is
// drawn only as it's scrolled to. A short one is drawn whole, since a screen reader and a phone's
// Find see only what's drawn.
const longest_drawn_whole = 200

var opened: Site? = none

fn open(site: Site) {
  records.pause()
  @opened = site
}

pub fn close() { @opened = none }

pub view AddressButton(site: Site) {
  <button class="link" on.click={open(site)}>{site.address}</button>
}

pub view History() {
  if @opened is some(site) {
    <dialog.Dialog class="history" aria-label="Visits to {site.address}" on.close={close()}>
      <header class="dialog-top">
        <hgroup><h2>{site.address}</h2><p>{site.fixture}</p></hgroup>
        <button class="ghost icon" aria-label="Close the history" on.click={close()}>
          <Icon name={icons.x}/>
        </button>
      </header>
      <ol>
        story = records.books.visits_to(site)
        if story.size <= longest_drawn_whole {
          for at in story { <Entry at={at}/> }
        } else {
          // A typical entry is 84 pixels high. `row_height` takes only a number, and not a
          // constant.
          for at in story row_height 84 { <Entry at={at}/> }
        }
      </ol>
    </dialog.Dialog>
  }
}

view Entry(at: Size) {
  visit = records.books.visits.get(at) else return

  follows_on = visit.is_planned or origin_of(records.books, at) is not none

  <li class="outcome-{records.books.outcome(at).name}" class.follows-on={follows_on}>
    <b>
      "{words.date(visit.day, records.span)} · {visit.plumber.full_name} · {visit.kind.job_type.label}"
    </b>
    <p>
      {reason_for(records.books, records.span, at)}
      if visit.missing is some(part) { " Missing from the van: {part.label}." }
    </p>
    <p class="muted">{consequence_of(records.books, records.span, at)}</p>
  </li>
}

// It looks back from the return, since its job is never far before it.
fn origin_of(books: Ledger, at: Size) -> Int? { books.returns[..at].find_last(some(at)) }

fn reason_for(books: Ledger, span: Span, at: Size) -> Text {
  visit = books.visits[at]
  if visit.is_planned { return "A planned second visit." }
  earlier = origin_of(books, at) else return "A new call."
  origin = books.visits[earlier]
  "A return, {words.count(visit.day - origin.day, "day")} after {origin.plumber.short_name}’s job of {words.date(origin.day, span)}."
}

fn consequence_of(books: Ledger, span: Span, at: Size) -> Text {
  visit = books.visits[at]
  match books.outcome(at) {
    :held => "It held for the full {books.period} days."
    :called_back => "It came back, which counts as a callback for {visit.plumber.short_name}."
    :too_recent =>
      "It isn’t counted as a job until {words.end_of_period(visit.day, books.period, span)}."
    :planned => "It never counts."
  }
}
