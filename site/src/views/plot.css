.plot { display: grid; grid-template-rows: auto 1fr; min-width: 0; margin: 0 }

.scenery {
  position: relative;
  aspect-ratio: 160 / 370;
  background: linear-gradient(#a9d6ea, #e6f1e2 62%, #fbf0c9 79%, #b5c77c 79.3%, #8fae5c 91%, #6b4529 91.3%, #5c3a22);
}

canvas {
  position: absolute;
  inset: 0;
  z-index: 1;
  width: 100%;
  transform-origin: 50% 94%;
  animation: sway 3.2s ease-in-out infinite alternate;
}

@keyframes sway {
  from { transform: skewX(-0.9deg) }
  to { transform: skewX(1.1deg) }
}

/* Pollen drifts past each ear that's open to the wind. */
.breezy::after {
  content: "";
  position: absolute;
  inset: 16% 0 26%;
  background:
    radial-gradient(circle at 20% 30%, #e9b820 1.1px, transparent 1.9px) 0 0 / 60px 47px,
    radial-gradient(circle at 70% 60%, #e9b820 0.8px, transparent 1.6px) 0 0 / 90px 71px;
  mask: linear-gradient(transparent, #000 25% 70%, transparent);
  animation: drift 9s linear infinite;
}

@keyframes drift {
  to { background-position: 240px 47px, 180px 71px }
}

@media (prefers-reduced-motion: reduce) {
  canvas, .breezy::after { animation: none }
}

.mound { position: absolute; inset: 93% 32% 3%; border-radius: 50%; background: #4a2f1c }

.pill {
  position: absolute;
  left: 50%;
  z-index: 2;
  translate: -50% 0;
  border-radius: 1rem;
  white-space: nowrap;
  background: #fffcf5;
  color: #3a2a1c;
  box-shadow: 0 1px 3px #0003;
}

.tassel { top: 1.5% }
.silks { top: 71% }

/* The tassel and the ear themselves can be pressed too. */
.tassel::before { content: ""; position: absolute; inset: 0 0 -3rem }
.silks::before { content: ""; position: absolute; inset: -5.5rem 0 0 }

.silks, .tassel[aria-pressed="true"] { background: #ffd83d; border-color: #c79a10 }

.tag {
  display: flex;
  flex-direction: column;
  gap: 0.4rem;
  min-height: 9.5rem;
  padding: 0.55rem 0.5rem;
  background: var(--paper);
  box-shadow: 1px 0 var(--rule) inset;
  font-size: 0.82rem;
}

.tag h3 { margin: 0; font-family: var(--font-heading); font-size: 1rem; line-height: 1.15 }
.tag label { font-size: inherit; gap: 0.35rem }

.pollen { display: grid; gap: 0.2rem; margin: 0; padding: 0; list-style: none }
.pollen li { display: flex; align-items: center; gap: 0.25rem; margin: 0 }

.carried {
  justify-content: space-between;
  padding-left: 0.45rem;
  border-radius: 0.8rem;
  background: #ffe98f;
  color: #3a2a1c;
  line-height: 1.1;
  overflow-wrap: anywhere;
}

.carried button { display: grid; place-items: center; flex: none; width: 1.5rem; height: 1.5rem }
.pull { margin-top: auto; align-self: start; font-size: inherit }
