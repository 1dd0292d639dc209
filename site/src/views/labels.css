.block-number {
  display: inline-grid;
  flex: none;
  place-items: center;
  min-width: 1.75em;
  height: 1.75em;
  padding-inline: .2em;
  border-radius: 1em;
  background: var(--kind);
  color: white;
  font: 700 .85em/1 var(--font-sans);
}

.clash-warning { margin: 0; overflow-wrap: anywhere }
