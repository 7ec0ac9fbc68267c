.inference { margin: 0; color: var(--muted-foreground); font-style: italic }
