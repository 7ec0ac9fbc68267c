@import "stet/look";

@palette { color: #8e2c48; gray: warm }

:root {
  --font-heading: "Iowan Old Style", "Palatino Linotype", Palatino, Georgia, "Liberation Serif", serif;
  --radius-large: 14px;
  --paper: light-dark(#f8f1e3, #191411);
  --sheet: light-dark(#fffcf5, #241d19);
  --rule: light-dark(#e4d7bf, #3d322a);
  --velvet: radial-gradient(ellipse at 50% 40%, #453026, #1d120d 85%);
  --on-velvet: #e6d6c0;
}

html, body { background: var(--paper) }

/* A kernel's name can be one word that's wider than its place, so it may break anywhere. */
:is(h2, h3, p, dd, b, small) { overflow-wrap: anywhere }

.page {
  display: grid;
  grid-template-columns: minmax(0, 1fr);
  gap: 0.9rem;
  max-width: 82rem;
  margin-inline: auto;
  padding: 1rem clamp(0.75rem, 2vw, 1.5rem) 3rem;
}

.sheet {
  display: grid;
  grid-template-columns: minmax(0, 1fr);
  gap: 0.7rem;
  padding: 0.9rem;
  border: 1px solid var(--rule);
  border-radius: 18px;
  background: var(--sheet);
  --background: var(--sheet);
}

.sheet h2 { margin: 0; font-family: var(--font-heading); font-size: 1.4rem }
.sheet hgroup p { margin: 0 }
.sheet > header { display: flex; flex-wrap: wrap; align-items: start; gap: 0.5rem }
.sheet > header hgroup { flex: 1 1 12rem }

.two-up { display: grid; grid-template-columns: minmax(0, 1fr) clamp(21rem, 31vw, 25rem); gap: 0.9rem; align-items: start }

@media (max-width: 60rem) {
  .two-up { grid-template-columns: minmax(0, 1fr) }
}

.masthead { display: flex; flex-wrap: wrap; align-items: end; justify-content: space-between; gap: 0.25rem 2rem }
.masthead h1 { margin: 0; font-size: clamp(1.5rem, 3vw, 2.1rem) }
.masthead [role="tab"] { font-size: 1rem }
main > [role="tabpanel"] { display: grid; grid-template-columns: minmax(0, 1fr); gap: 0.7rem; margin: 0; padding: 0 }

.masthead hgroup p { margin: 0 }

/* All five tabs have to fit a phone. */
@media (max-width: 27rem) {
  .masthead [role="tablist"] { gap: 0.7rem }
  .masthead [role="tab"] { font-size: 0.9rem }
}

/* Messages keep to the left, since the tin’s Plant buttons run down the right at every width. */
.toasts { --toasts-inset: 1rem auto auto 1rem }

/* On a narrow screen, the top left has the tabs. */
@media (max-width: 60rem) {
  .toasts { --toasts-inset: auto auto 1rem 0.75rem; width: min(21rem, 100vw - 9rem) }
}
