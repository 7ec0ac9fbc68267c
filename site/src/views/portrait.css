.portrait { display: block; flex: none; width: var(--portrait-width, 2.6rem) }
canvas { filter: drop-shadow(0 1px 1px #0006) }
.blank { aspect-ratio: 104 / 120; border: 1.5px dashed var(--input); border-radius: 42%; scale: 0.92 }

/* A paper packet with a colored flap, and a picture of its kernel. */
.packet {
  aspect-ratio: 26 / 32;
  border-radius: 3px;
  background:
    radial-gradient(24% 23.5% at 50% 64%, var(--starch) 85%, #8a6a3c 92%, transparent 100%),
    linear-gradient(var(--flap) 26%, #dcc096 26%);
  box-shadow: 0 1px 2px #0004;
  rotate: -3deg;
}

.sleeping_pearl { --flap: #4a2270; --starch: #f8f2e4 }
.millers_gold { --flap: #9a4a1e; --starch: #f3b83f; rotate: 2deg }
.moonshine { --flap: #35597a; --starch: #f8f2e4 }
.buttercup { --flap: #56793a; --starch: #f9e6ac; rotate: 2deg }
