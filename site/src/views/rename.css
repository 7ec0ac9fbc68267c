.rename { width: min(24rem, 100vw - 1.5rem); background: var(--sheet) }
h2 { margin: 0 }

/* There's room for a reason from the start, so that the buttons don't move when one comes. */
p { min-height: 2lh; margin: 0; font-size: 0.9rem }
