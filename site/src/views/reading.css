.reading { display: grid; gap: 0.3rem; padding: 0 0.6rem 0.7rem; outline: none }

/* Room for a long story keeps the buttons below it still. */
.story { min-height: 2.8em; margin: 0; line-height: 1.4 }
b { color: #5ff2e0 }

.choices { display: flex; gap: 0.2rem; min-height: 1.75rem }
.round { flex: 1; min-width: 0; padding-inline: 0 }

/* Beside the pictures, the rounds take two rows, so that they're still wide enough to press. */
@media (orientation: landscape) and (max-height: 32rem) {
  .choices { flex-wrap: wrap }
  .round { flex: 0 0 calc((100% - 1rem) / 6); min-height: 2.75rem }
}
