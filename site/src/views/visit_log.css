.shares { display: flex; height: 0.75rem; overflow: hidden; border-radius: 1rem }
.shares span { background: var(--outcome) }
.totals { display: flex; flex-wrap: wrap; gap: 0.25rem 1.5rem; margin: 0 0 0.5rem; padding: 0; list-style: none; font-size: 0.875rem }
.totals li { margin: 0 }
