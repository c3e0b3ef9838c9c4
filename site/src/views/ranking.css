.league { margin-bottom: auto; padding-bottom: 0.4rem }
svg { display: block; overflow: visible; width: 100%; max-width: 22rem; margin: 0.5rem auto 0; font-size: 13px }
text { dominant-baseline: central; fill: var(--verdict) }
.heading { fill: var(--foreground); font-size: 12px; font-weight: 600 }
.figure { text-anchor: end; font-variant-numeric: tabular-nums }
.stacked .name { translate: 0 -8px; font-size: 12px }
.stacked .figure { translate: 0 8px }
/* 110px is `name_room` in ranking.stet. */
.stacked .raw .name { translate: 110px -8px; text-anchor: end }
.stacked .fair .figure { text-anchor: start }
.empty { margin-block: auto }

.run { cursor: pointer }
path { fill: none }
rect { fill: var(--verdict) }
.casing { stroke: var(--card); stroke-width: 9 }
.bore { stroke: var(--verdict); stroke-width: 5 }
.run:not(.tone-as_expected) { font-weight: 700 }
.tone-as_expected .casing { stroke: transparent }
.tone-as_expected .bore { stroke-width: 3; opacity: 0.3 }

/* Beside the plot, a large crew's ranking scrolls. */
@media (width > 72rem) {
  .league { max-height: 36.5rem; overflow-y: auto; scrollbar-width: thin; background: var(--more-below) }
}

@media (prefers-reduced-motion: no-preference) {
  path, g { transition: all var(--ease) }
}
