label { display: flex; align-items: center; gap: 0.75rem; margin: 0; font-size: 0.8125rem; white-space: nowrap }
.date { width: auto; min-width: 0 }
