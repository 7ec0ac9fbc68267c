ul { display: flex; flex-wrap: wrap; justify-content: center; gap: 1.5rem 1rem; margin: 0.5rem 0; padding: 0; list-style: none }
li { display: grid; flex: 0 1 17rem; align-content: start; justify-items: center; gap: 0.2rem; margin: 0; text-align: center }
h3 { margin: 0; font-family: var(--font-heading); font-size: 1.2rem }
p { margin: 0 }
small { color: var(--muted-foreground) }
.won small { color: var(--primary-text); font-weight: 600 }

.first_spark { --silk: #d9822b }
.detective { --silk: #3f7d58 }
.rubies { --silk: #b81f33 }
.stardust { --silk: #5d3591 }
.blue_moon { --silk: #2f62ad }
.true_line { --silk: #1f8489 }
.strawberry_snow { --silk: #dc5a7d }
li:not(.won) { --silk: var(--rule) }

.rosette { position: relative; width: 8rem; height: 10.5rem }

/* The two tails. */
.rosette::before, .rosette::after {
  content: "";
  position: absolute;
  inset: 4rem 2.8rem 0.2rem;
  background: color-mix(in srgb, var(--silk) 88%, black);
  clip-path: polygon(0 0, 100% 0, 100% 100%, 50% 86%, 0 100%);
  transform-origin: top;
  rotate: 16deg;
}

.rosette::after { rotate: -16deg }
.pleats, .medal { position: absolute; z-index: 1; aspect-ratio: 1; border-radius: 50% }

.pleats {
  inset: 0 0 auto;
  background: repeating-conic-gradient(var(--silk) 0 8deg, color-mix(in srgb, var(--silk) 80%, black) 12deg);
  box-shadow: 0 2px 5px #0003;
}

.medal {
  inset: 1.2rem 1.2rem auto;
  display: grid;
  place-items: center;
  background: var(--paper);
  color: var(--muted-foreground);
  font: 2rem var(--font-heading);
}

.won .medal { background: var(--velvet); box-shadow: 0 0 0 3px #e8c26a }
canvas { width: 3.5rem }
