.times { display: inline-block; min-width: 2.1rem; padding: 0.15rem 0; border-radius: 5px; text-align: center }
.never { color: var(--input) }
mark { color: white; background: #96551f; font-weight: 700 }
