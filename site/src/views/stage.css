.stage {
  position: relative;
  overflow: hidden;
  border-radius: var(--radius-large);
  background: var(--velvet);
  color: var(--on-velvet);
}

canvas {
  display: block;
  width: 100%;
  cursor: grab;
  touch-action: none;
  outline-offset: -3px;
  border-radius: inherit;
}

canvas:active { cursor: grabbing }

.turning {
  position: absolute;
  inset: auto auto 0.5rem 0.5rem;
  display: flex;
  align-items: center;
  gap: 0.25rem;
  pointer-events: none;
}

.turning button { pointer-events: auto }
.turning small { margin-left: 0.4rem; padding: 0.1rem 0.5rem; border-radius: 1rem; background: #1d120dcc }

/* A phone's stage is too small to share with its buttons, so they go below it. */
@media (max-width: 40rem) {
  .stage { padding-bottom: 3.25rem }
  .turning small { display: none }
}
