.inference { margin: 0; color: var(--muted-foreground); font-style: italic }
.workbench { outline: none }

/* Two lines of the count are no taller than the button, so nothing moves when it wraps. */
.growth { display: flex; align-items: center; justify-content: space-between; gap: 0.5rem }
.color-count { margin: 0; line-height: 1.1; font-variant-numeric: tabular-nums }

/* The kernel's card runs down beside all of the ear's. */
@media (min-width: 60.01rem) {
  .workbench { grid-template-rows: auto 1fr }
  .workbench.has-rack { grid-template-rows: auto auto 1fr }
  .kernel { grid-column: 2; grid-row: 1 / -1 }
}

/* The widest phones have two columns on their sides, but the quiz then needs the room of both. */
@media (orientation: landscape) and (max-height: 32rem) {
  .workbench:has(:global(#close-up)) { grid-template-columns: minmax(0, 1fr); grid-template-rows: none }
  .kernel:has(:global(#close-up)) { grid-area: auto }
}
