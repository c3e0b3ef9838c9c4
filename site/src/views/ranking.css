svg { width: 100%; max-width: 22rem; margin: 0.5rem auto auto; font-size: 13px }
text { dominant-baseline: central; fill: var(--verdict) }
.heading { fill: var(--foreground); font-size: 12px; font-weight: 600 }
.figure { text-anchor: end; font-variant-numeric: tabular-nums }
.empty { margin-block: auto }

.run { cursor: pointer }
path { fill: none }
rect { fill: var(--verdict) }
.casing { stroke: var(--card); stroke-width: 9 }
.bore { stroke: var(--verdict); stroke-width: 5 }
.run:not(.tone-as_expected) { font-weight: 700 }
.tone-as_expected .casing { stroke: transparent }
.tone-as_expected .bore { stroke-width: 3; opacity: 0.3 }

@media (prefers-reduced-motion: no-preference) {
  path, g { transition: all var(--ease) }
}
