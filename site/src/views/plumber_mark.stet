// What a plumber's dot on the plot and their pipe in the ranking have in common. Either opens their
// profile, and pointing at either dims everyone else's.
import ../dashboard
import ../rules/team { Score }
import ./words

pub view PlumberMark(score: Score, children: view(), ...g) {
  live plumber = score.plumber

  <g
    class="tone-{score.verdict.name}"
    class.dimmed={dashboard.is_dimmed(@plumber)}
    role="button"
    tabindex="0"
    data-plumber={words.tag(@plumber)}
    on.click={dashboard.open_profile(@plumber)}
    on.keydown.enter.prevent={dashboard.open_profile(@plumber)}
    on.keydown.space.prevent={dashboard.open_profile(@plumber)}
    on.pointerenter={dashboard.point_at(@plumber)}
    on.pointerleave={dashboard.point_at(none)}
    ...
  >
    children()
  </g>
}
