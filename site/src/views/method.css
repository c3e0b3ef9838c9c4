.method { display: grid; grid-template-columns: repeat(auto-fit, minmax(min(30rem, 100%), 1fr)); gap: 1.5rem 4rem }
ol { display: grid; align-content: start; gap: 1rem; margin: 0; padding-inline-start: 1.5rem; line-height: 1.55 }
li { margin: 0 }
li::marker { font-weight: 700; color: var(--copper) }

.rates { display: grid; grid-template-columns: minmax(0, 1fr); align-content: start; gap: 0.5rem }
h3 { margin: 0; font-size: 0.9375rem }
.heat { display: inline-block; min-width: 4.5rem; padding: 0.25rem 0.5rem; border-radius: 5px }

.own-file { display: grid; grid-column: 1 / -1; gap: 0.6rem; padding-top: 1rem; border-top: 1px solid var(--border) }
.own-file p { max-width: 52rem; margin: 0; line-height: 1.55 }
dl { display: grid; grid-template-columns: max-content minmax(0, 1fr); gap: 0.3rem 1.25rem; margin: 0 }
dt { font-weight: 600; color: var(--foreground) }
dd { margin: 0 }
