.tally { gap: 0.3rem; padding-block: 0.4rem 0.6rem; --row-background: var(--sheet) }
.tally :global(:is(th, td)) { padding-inline: 0.6rem }
.recorded { display: grid; grid-template-columns: minmax(0, 1fr); padding-block: 0 }

/* A long name wraps, so that it doesn't push the figures out of view. */
button { display: inline-block; max-width: 7.5rem; height: auto; white-space: normal; overflow-wrap: break-word }
button[aria-pressed="true"] { background: var(--primary); color: var(--primary-foreground) }

/* All six columns have to fit a phone, since the last ones are those that give the answer. */
@media (max-width: 38rem) {
  .tally { padding-inline: 0.5rem }
  .recorded { padding-inline: 0 }
  .tally :global(:is(th, td)) { padding-inline: 0.15rem; font-size: 0.7rem; white-space: normal }
  .tally :global(th button) { gap: 0; margin-inline: 0; padding-inline: 0; font-size: inherit }
  .tally :global(th svg) { display: none }
  button { max-width: 5.5rem; padding-inline: 0.35rem; font-size: inherit; line-height: 1.1 }
}
