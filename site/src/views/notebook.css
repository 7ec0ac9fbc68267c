.pages { display: grid; grid-template-columns: repeat(auto-fit, minmax(min(100%, 28rem), 1fr)); gap: 0.9rem }
.sheet { align-content: start; padding: 1.2rem 1.4rem; font-size: 1rem }
.wide { grid-column: 1 / -1 }
p, ul { max-width: none; margin: 0 }

.examples { display: grid; grid-template-columns: repeat(4, 1fr); gap: 0.6rem }
figure { margin: 0; text-align: center }
canvas { width: 100%; max-width: 5.5rem; margin-inline: auto; filter: drop-shadow(0 1px 2px #0006) }
figcaption { font-size: 0.82rem; line-height: 1.2 }
