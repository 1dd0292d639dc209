.bench {
  display: grid;
  grid-template-columns: 15rem minmax(0, 1fr) 21rem;
  gap: 1.25rem;
  align-items: start;
}

.worktop { display: grid; gap: .75rem }

.side-panel {
  display: grid;
  grid-template-columns: minmax(0, 1fr);
  gap: .6rem;
  padding: .9rem;
  border: 1px solid var(--border);
  border-radius: 12px;
  background: var(--card);
  outline: none;
  max-height: var(--column-height);
  overflow-y: auto;
  scrollbar-width: thin;
}

@media (width < 78rem) {
  .bench { grid-template-columns: 13rem minmax(0, 1fr) 19rem; gap: .75rem }
}

@media (width < 68rem) {
  .bench { grid-template-columns: 13rem minmax(0, 1fr) }
  .side-panel { grid-column: 2; max-height: none }

  /* With no room beside the creature, a block's fields slide over the foot of the page. */
  .bench:has(:global(.inspector)) { padding-bottom: 42dvh }

  .side-panel:has(:global(.inspector)) {
    position: fixed;
    z-index: 5;
    inset: auto 0 0 auto;
    width: min(100%, 26rem);
    max-height: 42dvh;
    border-radius: 12px 12px 0 0;
    box-shadow: 0 -4px 20px #0003;
  }
}

@media (width < 44rem) {
  .bench { grid-template-columns: minmax(0, 1fr) }
  .worktop { grid-template-columns: minmax(0, 1fr) }
  .side-panel { grid-column: 1 }
}
