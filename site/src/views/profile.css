.profile { width: min(40rem, 100vw); max-width: none }
hgroup p { display: flex; flex-wrap: wrap; align-items: center; gap: 0.6rem }
h3 { margin: 0; font-size: 0.9375rem }

.figures { display: grid; grid-template-columns: repeat(3, 1fr) }
dt { font-size: 0.8125rem; color: var(--muted-foreground) }
dd { margin: 0; font: 700 2rem/1.1 var(--font-heading) }

.reading { padding: 0.75rem 1rem; border-radius: 8px; color: var(--foreground); background: color-mix(in srgb, var(--verdict) 10%, transparent) }

.mix { display: grid; gap: 0.5rem; margin: 0.75rem 0; padding: 0; font-size: 0.875rem }
.mix li { display: grid; grid-template-columns: 7rem 1fr 5.25rem; align-items: center; gap: 0.5rem; margin: 0; line-height: 1.2 }
.mix small { display: block; color: var(--muted-foreground) }
.counts { text-align: end; font-variant-numeric: tabular-nums }

.track { position: relative; height: 0.9rem; border-radius: 3px; background: var(--muted) }
.actual { position: absolute; inset: 0 auto 0 0; border-radius: 3px; background: var(--verdict) }
.tone-too_few .actual { opacity: 0.4 }
.expected { position: absolute; inset-block: -0.3rem; width: 4px; translate: -50%; border-radius: 2px; background: var(--copper); outline: 1px solid var(--popover) }
