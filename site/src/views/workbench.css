.workbench {
  display: grid;
  grid-template-columns: minmax(0, 1fr) 25rem;
  gap: 0.9rem;
  align-items: start;
}

.inference { margin: 0; color: var(--muted-foreground); font-style: italic }

@media (max-width: 60rem) {
  .workbench { grid-template-columns: minmax(0, 1fr) }
}
