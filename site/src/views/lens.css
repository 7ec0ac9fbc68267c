.glass {
  overflow: hidden;
  width: 100%;
  max-width: 28rem;
  margin-inline: auto;
  border-radius: var(--radius-large);
  background: var(--velvet);
  color: var(--on-velvet);
}

canvas { display: block; width: 100%; cursor: crosshair; outline-offset: -3px; border-radius: inherit }

/* In the quiz, the lens gives up its empty sides and a third of its size to the enlarged mark. */
#pictures, .whole { border-radius: inherit }
.quiz { display: grid; grid-template-columns: 45% 54%; align-items: center; padding-block: 1% 0.3rem }
.quiz .whole { overflow: hidden }
.quiz #lens { width: 144%; max-width: none; margin-inline: -22% }
#close-up { cursor: auto; background: #1d120d }

.progress { margin: 0; text-align: center; font-size: 0.85rem; font-variant-numeric: tabular-nums }

.controls { display: flex; align-items: center; gap: 0.25rem; padding: 0.4rem 0.6rem 0.6rem }
.controls input { flex: 1; min-width: 0 }

figure { margin: 0 }
figcaption { margin: 0; padding: 0.1rem 0.5rem 0.5rem; text-align: center; font-size: 0.75rem; color: inherit; opacity: 0.8 }

/* The tree would give a question’s answer away. */
.covered { background: repeating-linear-gradient(135deg, #ffffff0d 0 8px, transparent 8px 16px) }
.covered canvas { visibility: hidden }

/* A phone that's on its side has the question beside the pictures, which are about square. */
@media (orientation: landscape) and (max-height: 32rem) {
  .glass:has(.quiz) {
    display: grid;
    grid-template-columns: min(100svh - 1rem, 58%) minmax(0, 1fr);
    max-width: 48rem;
  }

  .quiz ~ :is(.progress, .controls, figure) { grid-column: 1 / -1; justify-self: center; width: min(28rem, 100%) }
  .quiz ~ :global(.reading) { grid-area: 1 / 2; align-content: start; padding-top: 0.7rem }
}
