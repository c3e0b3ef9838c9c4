.masthead {
  display: flex;
  flex-wrap: wrap;
  align-items: center;
  gap: 0.5rem 1.25rem;
  padding: 0.6rem var(--gutter);
  color: #f7f2ea;
  background: #10343c;
  border-bottom: 4px solid var(--copper);
  font-size: 0.8125rem;
}
h1 { display: flex; align-items: center; gap: 0.5rem; margin: 0; font-size: 1.5rem }
h1 :global(svg) { color: var(--copper-shine) }
.sample { display: flex; flex: 1; flex-wrap: wrap; align-items: baseline; gap: 0 0.75rem; margin: 0; white-space: nowrap; color: #b9cfd3 }
h1:has(+ .own) { flex: 1 0 auto }
.sample.own { flex-basis: 100%; order: 2; white-space: normal; overflow-wrap: anywhere }
.sample b { color: #f7f2ea }
.actions { display: flex; flex-wrap: wrap; gap: 0.5rem }

.period { display: flex; flex-wrap: wrap; align-items: center; gap: 0.25rem 0.6rem }
.segmented, .actions :global(button) { background: #ffffff1a }
.actions :global(button):hover { background: #ffffff30 }
.segmented button { color: inherit }
.segmented [aria-pressed="true"] { color: #10343c; background: var(--copper-shine) }

@media (max-width: 50rem) {
  h1 { width: 100% }
  .sample.own { order: 0 }
  .period { order: 1 }
  .segmented button { padding-inline: 0.45rem; font-size: 0.8125rem }
}

.timeline { display: flex; align-items: center; gap: 0.25rem 0.75rem; padding-top: 0.6rem; border-top: 1px solid var(--border) }
.timeline button { flex: none; min-width: 8.25rem }
.timeline input { flex: 1; min-width: 0 }
.today { min-width: 4.75rem; font-size: 0.8125rem; text-align: end; white-space: nowrap }

/* A file's longer words would leave the slider no room on a phone. */
@media (max-width: 36rem) {
  .timeline.own { flex-wrap: wrap; justify-content: space-between }
  .timeline.own input { flex-basis: 100%; order: 1 }
}
