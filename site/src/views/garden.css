.bed {
  display: grid;
  grid-template-columns: repeat(6, minmax(0, 1fr));
  overflow: hidden;
  margin: 0;
  padding: 0;
  border: 1px solid var(--rule);
  border-radius: var(--radius-large);
  outline: none;
  list-style: none;
}

@media (max-width: 46rem) {
  .bed { grid-template-columns: repeat(3, minmax(0, 1fr)) }
}
