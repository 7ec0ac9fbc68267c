.book { display: grid; grid-template-columns: minmax(0, 1fr); gap: 0.9rem; align-items: start }
.hint { margin: 3rem auto }

ul { max-height: max(20rem, 100dvh - 17rem); overflow-y: auto; margin: 0 -0.4rem; padding: 0; outline: none; list-style: none }
.entry-row { margin: 0 }

button {
  display: flex;
  align-items: center;
  justify-content: start;
  gap: 0.7rem;
  width: 100%;
  padding: 0.45rem 0.4rem;
  border-radius: 10px;
  outline-offset: -2px;
  text-align: start;
}

button:hover { background: var(--paper) }
button[aria-current="true"] { background: var(--selected) }
span { display: grid; line-height: 1.25 }
b { font-family: var(--font-heading); font-size: 1.05rem }
.fate { color: var(--primary-text); font-weight: 600 }

@media (min-width: 60.01rem) {
  .book:has(ul) { grid-template-columns: 18.5rem minmax(0, 1fr) }
}

/* A narrow screen has room for the list or for an entry. */
@media (max-width: 60rem) {
  .is-open .index, .hint { display: none }
}
