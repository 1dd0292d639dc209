@import "stet/look";

@palette { color: #1f6b57; gray: warm }

:root {
  --radius: 8px;
  --font-size: 14px;
  --font-heading: "Iowan Old Style", "Palatino Linotype", Georgia, "Liberation Serif", serif;
  --paper: #fbf8ee;
  --clash: #f07800;
  --column-height: calc(100dvh - 5.6rem);
}

[data-kind=prosthetic] { --kind: #22705a }
[data-kind=costume] { --kind: #3b5f94 }
[data-kind=wound] { --kind: #b3202f }
[data-kind=mud] { --kind: #7a5527 }
[data-kind=note] { --kind: #7650a8 }

main { padding: 1rem 1.25rem }
dialog { overflow-wrap: anywhere }

.caption {
  margin: 0;
  color: var(--muted-foreground);
  font: 700 .72rem var(--font-sans);
  letter-spacing: .1em;
  text-transform: uppercase;
}

/* The story's scenes and the filming order are the same kind of list. */
.scene-rows { position: relative; gap: .25rem; min-height: 0; overflow-y: auto; scrollbar-width: thin }
.scene-rows > li { flex: none; gap: 0; padding: 0 0 0 .15rem }
.scene-rows > li:has([aria-current]) { border-color: var(--primary); background: var(--selected) }

.scene-button {
  display: flex;
  flex: 1;
  flex-wrap: wrap;
  gap: 0 .4rem;
  align-items: baseline;
  justify-content: start;
  min-width: 0;
  padding: .45rem .6rem .45rem .2rem;
  text-align: start;

  .aside { margin-inline-start: auto; color: var(--muted-foreground) }
  .title { flex: 100%; color: var(--muted-foreground); font-size: .92em; overflow-wrap: anywhere }
}

@media (width < 44rem) {
  main { padding: .75rem }
}

/* A notice keeps clear of a block's fields, which may be being typed in. */
@media (height < 48rem) {
  .app:has(.inspector) .toasts { --toasts-inset: auto 23rem 1rem auto }
}

@media (width < 68rem) {
  .app:has(.inspector) .toasts { --toasts-inset: auto 1rem calc(42dvh + .5rem) auto }
}

@page { margin: 12mm }

@media print {
  :root, body { background: white }
  main { padding: 0 }

  /* Stet's look would print an open dialog in place of the page, and leave room for a notice. */
  dialog { display: none }
  body { padding: 0 }
}
