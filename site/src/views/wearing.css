ul { margin: 0; padding: 0; outline: none; list-style: none }

.piece-row {
  display: flex;
  gap: .6rem;
  align-items: center;
  width: 100%;
  padding: .3rem .4rem;
  border-radius: var(--radius);
  text-align: start;
}

button.piece-row:hover { background: var(--secondary) }
.words { display: grid; flex: 1; min-width: 0; line-height: 1.3; overflow-wrap: anywhere }
b { font-weight: 600 }
small, .gone b { color: var(--muted-foreground) }
.gone :global(.block-number) { filter: grayscale(1); opacity: .7 }
