.refusal { border-color: var(--worse); border-inline-start-width: 5px; overflow-wrap: anywhere }
.refusal > header { flex-wrap: nowrap }
.refusal h2 { font-size: 1.125rem; color: var(--worse) }
.refusal hgroup p { font-size: 0.875rem; color: var(--foreground) }
button { flex: none }
ul { margin: 0; padding-inline-start: 1.25rem; font-size: 0.875rem }
li { margin: 0.15rem 0 }
