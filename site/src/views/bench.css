.bench {
  display: grid;
  grid-template-columns: 15rem minmax(0, 1fr) 21rem;
  gap: 1.25rem;
  align-items: start;
}

.worktop { display: grid; gap: .75rem }

.side-panel {
  display: grid;
  gap: .6rem;
  padding: .9rem;
  border: 1px solid var(--border);
  border-radius: 12px;
  background: var(--card);
  outline: none;
  max-height: var(--column-height);
  overflow-y: auto;
  scrollbar-width: thin;
}
