.top-bar {
  display: flex;
  flex-wrap: wrap;
  gap: .4rem 1.25rem;
  align-items: center;
  padding: .5rem 1.25rem;
  border-bottom: 1px solid var(--border);
}

h1 {
  display: flex;
  gap: .5rem;
  align-items: center;
  width: 15rem;
  margin: 0;
  color: var(--primary-text);
  font-size: 1.2rem;
}

.names { display: flex; flex: 1 1 12rem; gap: .1rem; align-items: baseline; min-width: 0 }

.names input {
  width: auto;
  min-width: 0;
  padding-inline: .4rem;
  border-color: transparent;
  background: none;
  box-shadow: none;
  font: italic 1.1rem var(--font-heading);
  field-sizing: content;
}

.names input:hover { border-color: var(--input) }
.names .creature { font-style: normal; font-weight: 700 }
.tools { display: flex; gap: .25rem }
.screens { align-self: stretch; margin: -.5rem 0; border: 0; box-shadow: none }

@media (width < 68rem) {
  h1 { width: auto }
  h1 span { position: absolute; clip-path: inset(50%) }
}

@media (width < 44rem) {
  .top-bar { gap: .2rem .5rem; padding-inline: .75rem }
  .names { flex-basis: 80% }
  .screens { flex: 1 0 auto; margin-top: 0 }
  .tools { gap: 0 }
}

@media print {
  .top-bar { display: none }
}
