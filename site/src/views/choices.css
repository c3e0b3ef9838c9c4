.choices { gap: 1rem; padding: 1rem }

.group-title { display: flex; justify-content: space-between; margin: 0 0 0.3rem; font-size: 0.8125rem }
.group-title span { font-size: 0.75rem; color: var(--muted-foreground) }

/* A long list scrolls, so that the plot stays beside it. Half a row shows that there's more. */
.options { display: grid; grid-template-columns: minmax(0, 1fr); grid-auto-rows: max-content; gap: 2px; max-height: 13.6rem; overflow-y: auto; scrollbar-width: thin }
.label { min-width: 0; text-align: start; white-space: normal; overflow-wrap: anywhere }

.choice {
  position: relative;
  isolation: isolate;
  display: flex;
  justify-content: space-between;
  gap: 0.5rem;
  min-height: 0;
  padding: 0.28rem 0.5rem;
  overflow: hidden;
  border-radius: 5px;
  background: var(--muted);
  font-size: 0.8125rem;
  white-space: nowrap;
  cursor: pointer;
}
.choice:hover { background: var(--accent) }
.choice.thin { color: var(--muted-foreground) }
.choice[aria-pressed="true"] { color: var(--primary-foreground); background: var(--primary) }

.bar { position: absolute; inset: 0 auto 0 0; z-index: -1; background: var(--copper); opacity: 0.35; transition: width 0.4s }
.thin .bar { opacity: 0.12 }
.rate { font-variant-numeric: tabular-nums }

/* On a narrow screen each group is a row that scrolls, so that the plot stays in sight below. */
@media (max-width: 50rem) {
  .options { display: flex; gap: 0.35rem; overflow-x: auto }
  .choice { flex: none; max-width: 80%; padding: 0.5rem 0.7rem }
}
