.tray { display: flex; flex-wrap: wrap; gap: .35rem .75rem }

.kind {
  display: grid;
  grid-auto-columns: minmax(3.3rem, 1fr);
  flex-basis: min-content;
  grid-auto-flow: column;
  grid-template-rows: auto auto;
  position: relative;
  padding-top: 1.3rem;
}

.caption { position: absolute; inset: 0 0 auto; padding-bottom: 2px; border-bottom: 2px solid var(--kind) }

.tile {
  display: grid;
  grid-row: 1 / 3;
  gap: 1px;
  place-content: start center;
  justify-items: center;
  padding: .2rem 0;
  border-radius: var(--radius);
  font-size: .72rem;
  line-height: 1.2;
  text-align: center;
  cursor: grab;
  user-select: none;
}

.tile:hover { background: var(--secondary) }
.tile[aria-pressed=true] { background: var(--selected); box-shadow: inset 0 0 0 2px var(--primary) }

@media (width < 44rem) {
  .tray { flex-wrap: nowrap; overflow-x: auto }
  .kind { flex: none; grid-auto-columns: 4.3rem }
}
