.findings { display: grid; grid-template-columns: repeat(3, minmax(0, 1fr)); gap: 1rem }

/* The cards keep their height as their words change, so that the choices stay under the pointer. */
.findings .panel { gap: 0; min-height: 9.1rem; padding-block: 0.85rem; overflow-wrap: anywhere }

/* For a large firm they scroll. */
.crowded .panel { height: 16rem; overflow-y: auto; scrollbar-width: thin; background: var(--more-below) }
.crowded strong { font-size: 1rem }
.crowded p + p { margin-top: 0.35rem }

h2 { display: flex; flex: none; white-space: nowrap; align-items: center; gap: 0.4rem; font: 600 0.8125rem/1.3 var(--font-sans); letter-spacing: 0; color: var(--verdict) }
small { flex: 1; overflow: hidden; font-size: 0.75rem; font-weight: 400; text-align: end; text-overflow: ellipsis; white-space: nowrap; color: var(--muted-foreground) }
strong { margin: 0.25rem 0 0.35rem; font: 700 1.25rem/1.25 var(--font-heading) }
p { margin: 0; font-size: 0.875rem; line-height: 1.45; color: var(--muted-foreground) }
p.toned { font-weight: 600; color: var(--verdict) }
b { font-weight: 600; color: var(--foreground) }

/* The date comes last, so a line that was cut would lose it. */
.dated h2 { flex-wrap: wrap; row-gap: 0 }
.dated small { flex-basis: auto; white-space: normal }

@media (max-width: 89rem) {
  .findings .panel { min-height: 10.5rem }
}

@media (max-width: 84rem) {
  strong { font-size: 1.125rem }
}

@media (max-width: 72rem) {
  .findings .panel { min-height: 11.5rem }
}

@media (max-width: 64rem) {
  .findings .panel { min-height: 14rem }
}

@media (max-width: 50rem) {
  .findings { grid-template-columns: minmax(0, 1fr); gap: 0.5rem }
  .findings .panel { min-height: 9.1rem }
}

@media (max-width: 30rem) {
  .findings { min-height: 31.5rem }
}
