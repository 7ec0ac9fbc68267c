.stove { width: min(42rem, 100vw - 1.5rem, 110dvh - 9rem); max-width: none; min-width: 19rem; background: var(--sheet) }
h2 { margin: 0 0 0.6rem; font-size: 1.3rem; font-family: var(--font-heading) }
canvas { display: block; width: 100%; border-radius: var(--radius-large); background: var(--velvet) }
.count { min-height: 3em; margin: 0; font-variant-numeric: tabular-nums }
footer { display: flex; flex-wrap: wrap; align-items: center; gap: 0.5rem }
footer label { margin-right: auto }
