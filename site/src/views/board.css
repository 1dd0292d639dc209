.board {
  /* The outlines shrink to leave the tray in sight. */
  --side-width: max(15rem, (100dvh - 23.5rem) * 400 / 560);
  display: grid;
  grid-template-columns: repeat(2, minmax(0, var(--side-width)));
  justify-content: space-evenly;
  padding: .5rem .25rem 0;
  border: 1px solid var(--border);
  border-radius: 12px;
  outline: none;
  background:
    linear-gradient(#3d43390b 1px, transparent 0) 0 0 / 20px 20px,
    linear-gradient(90deg, #3d43390b 1px, transparent 0) 0 0 / 20px 20px,
    var(--paper);
}

.side { position: relative }
.side :global(.piece), .side :global(.tag) { cursor: grab }
.hint { grid-column: 1 / -1; margin: 0; padding: .1rem .5rem .5rem; color: #5c5f50; text-align: center }

.spot {
  position: absolute;
  width: 7%;
  min-height: 0;
  aspect-ratio: 1;
  padding: 0;
  translate: -50% -50%;
  border-radius: 50%;
  background: radial-gradient(closest-side, var(--dot) 45%, white 52% 66%, transparent 72%);
  cursor: pointer;
  transition: scale .1s;
  --dot: #1f6b57;
}

.spot.claimed { --dot: var(--clash) }
.spot:hover, .spot:focus-visible, .spot.target { scale: 1.6 }

.in-hand {
  position: fixed;
  z-index: 10;
  translate: 20% -110%;
  filter: drop-shadow(0 3px 6px #0005);
  pointer-events: none;
  --swatch: 2.6rem;
}

@media (width < 44rem) {
  .board { grid-template-columns: minmax(0, 26rem); order: 1 }
  .hint { order: -1; min-height: 3.2rem }
}
