ul { display: grid; gap: 0.55rem; margin: 0; padding: 0; outline: none; list-style: none }
li { display: flex; align-items: center; gap: 0.6rem; margin: 0 }
li div { display: grid; flex: 1; line-height: 1.25 }
b { font-family: var(--font-heading); font-size: 1.05rem }

/* The saved kernels scroll by themselves, so that they push neither the packets nor the bed away. */
.kernels { max-height: 24rem; overflow-y: auto; margin-inline: -0.3rem; padding-inline: 0.3rem }
.kernels:has(li) { padding-block: 0.7rem 0.2rem; border-top: 1px solid var(--rule) }

canvas { flex: none; width: 2.6rem; filter: drop-shadow(0 1px 1px #0006) }

/* A paper packet with a colored flap, and a picture of its kernel. */
.packet {
  flex: none;
  width: 2.6rem;
  height: 3.2rem;
  border-radius: 3px;
  background:
    radial-gradient(0.62rem 0.75rem at 50% 64%, var(--starch) 85%, #8a6a3c 92%, transparent 100%),
    linear-gradient(var(--flap) 26%, #dcc096 26%);
  box-shadow: 0 1px 2px #0004;
  rotate: -3deg;
}

li:nth-child(even) .packet { rotate: 2deg }
.sleeping_pearl { --flap: #4a2270; --starch: #f8f2e4 }
.millers_gold { --flap: #9a4a1e; --starch: #f3b83f }
.moonshine { --flap: #35597a; --starch: #f8f2e4 }
.buttercup { --flap: #56793a; --starch: #f9e6ac }

/* On a narrow screen the tin comes first, since sowing does. */
@media (max-width: 60rem) {
  .tin { order: -1 }
}
