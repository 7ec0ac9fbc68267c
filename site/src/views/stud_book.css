ul { max-height: max(20rem, 100dvh - 17rem); overflow-y: auto; margin: 0 -0.4rem; padding: 0; list-style: none }
.entry-row { display: flex; align-items: center; gap: 0.7rem; margin: 0; padding: 0.45rem 0.4rem }
span { display: grid; line-height: 1.25 }
b { font-family: var(--font-heading); font-size: 1.05rem }
.fate { color: var(--primary-text); font-weight: 600 }
