dl { display: flex; flex-wrap: wrap; gap: 0 0.7rem; margin: 0; font-size: 0.75rem; line-height: 1.3 }
div { display: flex; flex-wrap: wrap; align-items: baseline; gap: 0.1rem 0.25rem }
dt, dd { margin: 0; font-size: inherit }
dt { color: var(--muted-foreground); font-weight: 400 }
dt::after { content: ":" }
.verdict { font-weight: 600 }
.carries { color: var(--success) }
.unknown { color: var(--muted-foreground); font-style: italic; font-weight: 400 }

.with-reasons { display: grid; gap: 0.6rem; font-size: inherit }
.reason { flex-basis: 100% }
