.guide {
  display: flex;
  flex-wrap: wrap;
  align-items: center;
  gap: 0.5rem 0.75rem;
  min-height: 3.6rem;
  padding: 0.5rem 0.9rem;
  border-radius: var(--radius-large);
  background: light-dark(#e9edd0, #2a301d);
  color: light-dark(#34421c, #dbe4bb);
}

.guide > :global(svg) { width: 1.5rem; height: 1.5rem }
p { flex: 1 1 15rem; max-width: none; margin: 0; line-height: 1.35 }
b { font-family: var(--font-heading); font-size: 1.08rem }
button { margin-left: auto }
