.plot { position: relative }
hgroup { flex: 1 }
.nothing { position: absolute; top: 45%; align-self: center; padding: 0.75rem 1.25rem; background: var(--card); border: 1px solid var(--border); border-radius: 8px }

svg { width: 100%; margin-block: auto; overflow: visible; font-size: 12px }
text { dominant-baseline: central }

.luck { fill: var(--water) }
.axes path { stroke: var(--foreground); stroke-opacity: 0.07 }
.axes text { fill: var(--muted-foreground) }
.y-tick { text-anchor: end }
.thousands .y-tick { font-size: 0.75em }
.x-tick, .title { text-anchor: middle }
.title { font-weight: 600 }
.hint { font: italic 1.25em var(--font-heading) }

.pipe { stroke: var(--copper); stroke-width: 7; stroke-linecap: round }
.shine { stroke: var(--copper-shine); stroke-width: 1.5; stroke-linecap: round }
.joint { fill: var(--copper-shine); stroke: #8d5228; stroke-width: 2 }
.riser { stroke: var(--verdict); stroke-width: 3.5 }
.riser.tone-too_few { stroke-width: 1.5; stroke-dasharray: 3 3 }

.marker { text-anchor: middle; cursor: pointer }
.marker circle { fill: var(--verdict); stroke: var(--card); stroke-width: 2 }
.initial { fill: var(--card); font-weight: 700 }
.name { fill: var(--verdict); stroke: var(--card); stroke-width: 3; stroke-linejoin: round; paint-order: stroke; font-size: 13px; font-weight: 600 }
.marker.tone-too_few circle { fill: var(--card); stroke: var(--verdict); stroke-width: 1.5; stroke-dasharray: 3 2 }
.marker.tone-too_few .initial { fill: var(--verdict) }
.crowded .marker circle { r: 0.7em; stroke-width: 1 }
.crowded .initial { font-size: 0.85em }

.legend { display: flex; flex-wrap: wrap; justify-content: center; gap: 0.25rem 1rem; margin: 0; padding: 0; font-size: 0.75rem; color: var(--muted-foreground) }
.legend li { display: flex; align-items: center; gap: 0.4rem; margin: 0 }
.legend i { width: 0.7rem; height: 0.7rem; border-radius: 1rem; background: var(--verdict) }
.legend .pipe-key { width: 1.1rem; height: 0.3rem; background: var(--copper) }
.legend .tone-as_expected { width: 1.2rem; height: 0.9rem; border-radius: 2px; background: radial-gradient(circle, var(--verdict) 4px, var(--water) 5px) }
.legend .tone-too_few { background: none; border: 1.5px dashed var(--verdict) }

@media (prefers-reduced-motion: no-preference) {
  .luck, .riser, .joint, .marker, .marker circle { transition: all var(--ease) }
}

/* The drawing shrinks on a phone, so its marks grow, and the initials stand in for the names. */
@media (max-width: 36rem) {
  svg { font-size: 19px }
  .marker circle { r: 18px }
  .y-tick { translate: 9px }
  .name { display: none }
}
