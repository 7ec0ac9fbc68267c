ul { margin: 0; padding: 0; outline: none; list-style: none }
li { display: flex; flex-wrap: wrap; align-items: center; gap: 0 0.6rem; margin: 0 }
li:has(button) { padding-block: 0.3rem }
li div, .seed > span { display: grid; flex: 1; line-height: 1.25 }
.seed { display: flex; flex: 1; align-items: center; gap: inherit; text-align: start }
li .shown { flex-basis: 100%; padding-left: 3.2rem }
li:not(.saved) .shown { margin-top: -0.35rem }
.seed:hover b { text-decoration: underline }
b { font-family: var(--font-heading); font-size: 1.05rem }

/* The saved kernels scroll by themselves, so that they push neither the packets nor the bed away. */
.kernels { max-height: 22rem; overflow-y: auto; margin-inline: -0.3rem; padding-inline: 0.3rem }
.kernels:has(.saved) { padding-top: 0.4rem; border-top: 1px solid var(--rule) }

/* On a narrow screen the tin comes first, since sowing does. */
@media (max-width: 60rem) {
  .tin { order: -1 }
}
