.rack { display: flex; gap: 0.4rem; overflow-x: auto; margin: 0; padding: 3px; list-style: none }
li { flex: none; width: 9.6rem; margin: 0 }

button {
  display: grid;
  align-content: start;
  width: 100%;
  height: 100%;
  overflow: hidden;
  padding-bottom: 0.3rem;
  border-radius: 10px;
  background: var(--sheet);
  box-shadow: 0 0 0 1px var(--rule);
  text-align: start;
  font-size: 0.78rem;
  line-height: 1.2;
}

button[aria-pressed="true"] { box-shadow: 0 0 0 2.5px var(--primary) }
canvas { width: 100%; margin-bottom: 0.25rem; background: var(--velvet) }
span, small { padding-inline: 0.45rem }
span { font-weight: 600; overflow-wrap: anywhere }
