@import "stet/look";

@palette { color: #14606e; gray: warm }

:root {
  --font-heading: "Iowan Old Style", Charter, Georgia, "Liberation Serif", serif;
  --paper: light-dark(#f5f1ea, #131110);
  --copper: #c07a45;
  --copper-shine: #f2c59c;
  --water: light-dark(#e0eff3, #1a3138);
  --worse: light-dark(#bf3a2b, #ff8d7c);
  --better: light-dark(#0c7a5b, #52d1a6);
  --ordinary: light-dark(#566a75, #a3b5be);
  --ease: 0.55s cubic-bezier(0.2, 0.7, 0.2, 1);
  /* A background for a box that scrolls, whose shadow goes when it's at its end. */
  --more-below:
    linear-gradient(to top, var(--card) 50%, transparent) bottom / 100% 3rem no-repeat local,
    linear-gradient(to top, #8887, transparent) bottom / 100% 1.1rem no-repeat scroll,
    var(--card);
  --gutter: max(1rem, 2vw, (100vw - 86rem) / 2);
}

html, body { background: var(--paper) }

/* Each verdict has one color, wherever it's shown. */
.tone-above { --verdict: var(--worse) }
.tone-below { --verdict: var(--better) }
.tone-as_expected, .tone-too_few { --verdict: var(--ordinary) }
.tone-load { --verdict: light-dark(#8c4d19, var(--copper-shine)) }
.toned { color: var(--verdict) }

.verdict {
  padding: 0.15rem 0.6rem;
  border-radius: 1rem;
  color: var(--verdict);
  background: color-mix(in srgb, var(--verdict) 10%, transparent);
  font-size: 0.75rem;
  font-weight: 600;
  white-space: nowrap;
}
.verdict.tone-too_few { background: none; border: 1px dashed }

/* So has each outcome of a visit. */
.outcome-held { --outcome: #4b9db0 }
.outcome-called_back { --outcome: var(--worse) }
.outcome-too_recent { --outcome: #dba53a }
.outcome-planned { --outcome: #a39d94 }
.outcome-word::before { content: ""; display: inline-block; width: 0.6rem; height: 0.6rem; margin-inline-end: 0.4rem; border-radius: 50%; background: var(--outcome) }

.dialog-top { display: flex; flex-wrap: nowrap; align-items: start; justify-content: space-between; gap: 1rem }
.dialog-top > button { flex: none }

main { display: grid; grid-template-columns: minmax(0, 1fr); gap: 1rem; padding: 1rem var(--gutter) 3rem }

.panel {
  --background: var(--card);
  display: flex;
  flex-direction: column;
  gap: 0.75rem;
  min-width: 0;
  padding: 1rem 1.25rem;
  background: var(--card);
  border: 1px solid var(--border);
  border-radius: 12px;
}
.panel > header { display: flex; flex-wrap: wrap; align-items: start; justify-content: space-between; gap: 0.5rem 1rem }
h2 { margin: 0; font: 700 1.35rem/1.25 var(--font-heading) }
.panel hgroup p, .note { margin: 0; font-size: 0.8125rem; color: var(--muted-foreground) }

.explorer { display: grid; grid-template-columns: clamp(13rem, 16vw, 15rem) minmax(0, 1fr) clamp(17.5rem, 23vw, 21rem); gap: 1rem }
.details { min-height: 28rem }

/* A file's names may be of any length. */
hgroup, .note, .profile, .history { overflow-wrap: anywhere }
table .link, table .any-name { display: inline-block; width: max-content; max-width: min(22rem, 75vw); text-align: start; white-space: normal; overflow-wrap: anywhere }
.pin-first .link, table .any-name { max-width: min(22rem, 40vw) }
.dimmed { opacity: 0.25 }

@media (max-width: 72rem) {
  .explorer { grid-template-columns: 14rem minmax(0, 1fr) }
  .explorer .ranking { grid-column: 1 / -1 }
}

@media (max-width: 50rem) {
  .explorer { grid-template-columns: minmax(0, 1fr) }
  .panel { padding-inline: 1rem }
}
