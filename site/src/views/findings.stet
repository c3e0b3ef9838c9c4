// The three things that a dispatcher came to find out, for the jobs that are showing.
import icons { Icon }
import ../dashboard
import ../records
import ../rules/advice
import ../rules/ranking
import ../rules/tally { fewest_jobs }
import ./words

// With more plumbers and parts than this, the cards may have more to say than fits in them.
const roomy = 20

// Any more of one van's parts would push the next plumber's advice out of sight.
const most_parts = 6

pub view Findings() {
  <div
    class="findings"
    class.crowded={records.firm.plumbers.size + records.firm.parts.size > roomy}
    class.dated={dashboard.chosen.from_day is not none}
  >
    <Underrated/>
    <NeedsSupport/>
    <LoadTheVans/>
  </div>
}

view Underrated() {
  live praised = ranking.praise(dashboard.scores)

  <section class="panel underrated tone-below">
    <h2><Icon name={icons.award}/>"Better than expected"<Scope/></h2>
    if @praised.featured is some(best) {
      name = best.score.plumber.short_name
      tally = best.score.tally
      <strong>
        "{name} rises from {words.ordinal(best.raw_place)} place to {words.ordinal(best.fair_place)}"
      </strong>
      <p>
        "Raw figures hide who gets the hard work. "
        "{words.rate(tally.callbacks, tally.jobs)} of {name}’s jobs came back, "
        "but jobs like those normally bring {words.expected_rate(tally)}."
      </p>
      if not @praised.others.is_empty() {
        <p>"Also better than expected: {words.names(@praised.others)}."</p>
      }
    } else if @praised.others.is_empty() {
      <Nobody direction="fewer"/>
    } else {
      <strong>{words.names(@praised.others)}</strong>
      <p>"Clearly fewer callbacks than jobs like theirs normally bring."</p>
    }
  </section>
}

view NeedsSupport() {
  live flagged = dashboard.scores.filter(one => one.verdict == :above)

  <section class="panel support tone-above">
    <h2><Icon name={icons.life_buoy}/>"Needs support"<Scope/></h2>
    if @flagged.is_empty() {
      <Nobody direction="more"/>
    } else {
      extra = words.roughly(@flagged.sum(one => one.tally.excess()), "extra callback")
      <strong>"{words.names(@flagged.map(one => one.plumber))} had {extra}"</strong>
      for one in @flagged {
        support = advice.support_for(one, dashboard.jobs, dashboard.usual, records.firm)
        <p><b>"{one.plumber.short_name}: "</b>{words.advice(support, most_parts: most_parts)}</p>
      }
    }
    if not dashboard.back_on_track.is_empty() {
      <p class="toned tone-below">"Back on track: {words.names(dashboard.back_on_track)}."</p>
    }
  </section>
}

view Nobody(direction: Str) {
  if dashboard.standings.is_empty() {
    <strong>"Too few jobs to say"</strong>
    <p>"Nobody is judged on under {fewest_jobs} jobs."</p>
  } else {
    <strong>"Nobody stands out"</strong>
    <p>"Of those with enough jobs, nobody has {direction} callbacks than luck would explain."</p>
  }
}

view LoadTheVans() {
  live wanted = dashboard.shortages.filter(one => not one.vans_to_load.is_empty())

  <section class="panel load tone-load">
    <h2><Icon name={icons.truck}/>"Load on the vans"<Scope/></h2>
    if @wanted.is_empty() {
      <strong>"No clear case for any part"</strong>
      <p>
        "A part has to be missing on {fewest_jobs} of these jobs, with more callbacks than luck would explain."
      </p>
      bare = advice.vans_to_restock(dashboard.scores, dashboard.jobs, dashboard.usual, records.firm)
      if not bare.is_empty() { <p>"Still to restock: {words.names(bare)}."</p> }
    } else {
      <strong>
        "Missing parts cost {words.roughly(@wanted.sum(one => one.tally.excess()), "callback")}"
      </strong>
      for one in @wanted {
        <p><b>"{one.part.label}: "</b>{words.names(one.vans_to_load)}</p>
      }
    }
  </section>
}

// A finding about some of the jobs mustn't be taken for one about all of them.
view Scope() {
  if not dashboard.chosen.is_empty() {
    <small>{words.scope(dashboard.chosen, records.span)}</small>
  }
}
