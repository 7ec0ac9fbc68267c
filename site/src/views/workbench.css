.inference { margin: 0; color: var(--muted-foreground); font-style: italic }
.workbench { outline: none }

/* The kernel's card runs down beside all of the ear's. */
@media (min-width: 60.01rem) {
  .workbench { grid-template-rows: auto 1fr }
  .workbench.has-rack { grid-template-rows: auto auto 1fr }
  .kernel { grid-column: 2; grid-row: 1 / -1 }
}
