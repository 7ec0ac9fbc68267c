.entry { display: grid; grid-template-columns: minmax(0, 1fr); gap: 0.9rem; align-items: start }

.sheet > header { gap: 0.5rem 0.8rem; --portrait-width: 3.4rem }
.sheet > header hgroup { flex-basis: 7rem }
.buttons { display: grid; gap: 0.4rem }
h2 { outline: none }
h3 { margin: 0; font-family: var(--font-heading); font-size: 1.15rem }
p { margin: 0 }
.fate { color: var(--primary-text); font-weight: 600 }

.children { display: grid; grid-template-columns: repeat(auto-fill, minmax(8.5rem, 1fr)); gap: 0.4rem; margin: 0; padding: 0; list-style: none }
.children li { margin: 0 }

/* The lens runs down beside the pedigree, and is as wide as on a phone, so its cells can be counted. */
@media (min-width: 78rem) {
  .entry:has(.kernel) { grid-template-columns: minmax(0, 1fr) 23rem; grid-template-rows: auto 1fr }
  .kernel { grid-column: 2; grid-row: 1 / 3 }
  .its-ear { grid-column: 1 / -1 }
}
