.sheet, .day-page {
  display: grid;
  gap: .8rem;
  padding: 1.4rem 1.6rem;
  border: 1px solid var(--border);
  border-radius: 4px;
  background: white;
  box-shadow: 0 2px 10px #0000000f;
  color: var(--foreground);
  overflow-wrap: anywhere;
  scroll-margin-top: 1rem;
  print-color-adjust: exact;
}

header {
  display: flex;
  flex-wrap: wrap;
  gap: .4rem 1rem;
  align-items: center;
  padding-bottom: .7rem;
  border-bottom: 3px solid var(--foreground);
}

h3 { margin: 0; font: 700 2.3em/1 var(--font-heading) }
header .badge { padding: .15em .7em; font-size: 1.1em; font-weight: 700 }
.about { display: grid; flex: 1 1 9rem }
.about strong { font-size: 1.15em }
dl { display: flex; gap: 1rem; margin: 0 }
dl div { padding-inline-start: 1rem; border-inline-start: 1px solid var(--border) }
dt, small { color: var(--muted-foreground); font-size: .88em }
dd { margin: 0; font-size: 1.25em; font-weight: 700 }
dd span { font-size: .8em; font-weight: 600; line-height: 1.2 }
dl div:not(.shoot-day) { flex: none }
.shoot-day { max-width: 18em }
.shoot-day dd { display: flex; gap: .3em; align-items: baseline; overflow-wrap: normal }
.shoot-day span { overflow-wrap: anywhere }

.body { display: grid; grid-template-columns: 7fr 5fr; gap: 1rem 1.75rem; align-items: start }
.figures { display: grid; grid-template-columns: 1fr 1fr }
.look { grid-column: 1 / -1; padding-top: .7rem; border-top: 1px solid var(--border) }
.look ul { columns: 22rem; column-gap: 1.75rem }

h4 { margin: 0 0 .35em; font: 700 1.2em var(--font-heading) }
h5.caption { margin: .7em 0 .2em }
h5.remove { color: var(--destructive) }
h5.restage { color: var(--warning) }
h5.add { color: var(--success) }
h5.notes { color: var(--foreground) }
p { margin: 0 }
ul, ol { margin: 0; padding: 0; list-style: none }
li { display: flex; gap: .45em; align-items: baseline; padding: .14em 0; font-size: .93em; line-height: 1.3; break-inside: avoid }
li small { display: inline-block }
em { display: block; white-space: pre-line }

.day-page { border-top: 6px solid var(--primary) }
.day-page h3 { color: var(--primary-text) }
.day-body { display: grid; grid-template-columns: 1fr 2fr; gap: 1rem 2.5rem; align-items: start }
.day-body li { padding: .36em 0; border-top: 1px solid var(--border) }
.scenes b { flex: 0 0 4.4em }
.scenes :global(.badge), .times { flex: none; margin-inline-start: auto }
.scenes :global(.badge) + .badge { margin-inline-start: 0 }
.times { padding-inline-start: .6em; color: var(--muted-foreground) }
.times.again { color: var(--foreground); font-weight: 700 }

.pages { display: contents }
.running-head { display: none }

/* A feature film has over a hundred sheets, so only those in sight are laid out. */
@media screen {
  .sheet, .day-page { content-visibility: auto; contain-intrinsic-size: auto 46rem }
}

@media screen and (width < 68rem) {
  .sheet, .day-page { padding: 1rem }
  .body, .day-body { grid-template-columns: 1fr }
  dl { flex-wrap: wrap; row-gap: .4rem }
}

@media print {
  .sheet, .day-page { display: flow-root; padding: 0; border: 0; box-shadow: none; font-size: 9.5pt }
  article:not(.unprinted) ~ article { break-before: page }
  header { margin-bottom: .8rem }
  h3 { align-self: start }
  button, .unprinted { display: none }
  .body { grid-template-columns: 1fr 1fr; margin-top: .5rem }
  .figures { grid-column: 1 / -1; justify-self: center; width: 140mm; break-inside: avoid }
  .look { grid-column: auto; padding: 0; border: 0 }
  .look ul { columns: auto }
  .day-body { display: block; font-size: 10.5pt }
  .day-body section { margin-top: 1.2em }
  .day-body h4 { break-after: avoid }

  /* A table's header is repeated on each of its pages. The first has the full heading, so there it's
     pulled up out of sight, and takes no room. */
  article { --head-height: 27pt; overflow-y: clip }
  .pages { display: table; table-layout: fixed; width: 100%; margin-top: calc(-1 * var(--head-height)) }
  .running-head { display: table-header-group; break-inside: avoid }
  .running-head p { height: var(--head-height); overflow: hidden; white-space: nowrap }
  .running-head b { margin-inline-end: .15em; font: 700 1.6em/1.15 var(--font-heading) }

  /* Each change, and each piece to have ready, has a box to tick. */
  :is(.changes, .ready) li::before {
    content: "";
    flex: none;
    width: .95em;
    height: .95em;
    translate: 0 .12em;
    border: 1.5px solid var(--input);
    border-radius: 2px;
  }
}
