.tally { gap: 0.3rem; padding-block: 0.4rem 0.6rem }
button[aria-pressed="true"] { background: var(--primary); color: var(--primary-foreground) }
