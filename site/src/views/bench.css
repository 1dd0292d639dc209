.bench {
  display: grid;
  grid-template-columns: 15rem minmax(0, 1fr) 21rem;
  gap: 1.25rem;
  align-items: start;
}

.worktop { display: grid; gap: .75rem }
