.pedigree { container-type: inline-size; margin: 0; --branch: 0.9rem; --column: calc((100cqw - 2 * var(--branch)) / 3) }
.generations { display: flex; gap: var(--branch); margin-bottom: 0.2rem; color: var(--muted-foreground) }
.generations small { width: var(--column); font-size: 0.72rem }

ul { flex: none; margin: 0; padding: 0; list-style: none }
li { position: relative; display: flex; align-items: center; margin: 0 }
li > .relative, .untold { flex: none; width: var(--column); margin-block: 0.15rem }
.untold { padding-left: 0.3rem; color: var(--muted-foreground) }

/* A line runs from each card, and forks to its mother above and its father below. */
li ul { position: relative; margin-left: calc(var(--branch) / 2) }
li li { padding-left: calc(var(--branch) / 2) }
li ul::before, li li::before { content: ""; position: absolute; width: calc(var(--branch) / 2); border: 0 solid var(--input) }
li ul::before { top: 50%; right: 100%; border-top-width: 1px }
li li::before { left: 0; height: 50%; border-left-width: 1px }
li li:first-child::before { top: 50%; border-top-width: 1px }
li li + li::before { top: 0; border-bottom-width: 1px }
li li:only-child::before { border-left-width: 0 }

.relative {
  display: flex;
  align-items: center;
  justify-content: start;
  gap: 0.45rem;
  width: 100%;
  padding: 0.3rem 0.45rem;
  border: 1px solid var(--rule);
  border-radius: 10px;
  background: var(--paper);
  text-align: start;
  --portrait-width: 2rem;
}

button.relative:hover { border-color: var(--primary) }
.unlinked { border-style: dashed; background: none }
span { display: grid; min-width: 0; line-height: 1.15 }
span small { font-size: 0.7rem; color: var(--muted-foreground) }
b { font-size: 0.82rem; font-weight: 600 }

/* On a phone, three columns only fit with each name below its portrait. */
@container (max-width: 26rem) {
  .relative { flex-direction: column; gap: 0.2rem; padding-inline: 0.2rem; text-align: center }
  b { font-size: 0.76rem }
}
