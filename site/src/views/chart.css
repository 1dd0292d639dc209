.chart { display: flex; flex-direction: column; gap: .75rem; max-height: var(--column-height) }
.toolbar { display: flex; flex-wrap: wrap; gap: .5rem; align-items: center }
.segmented { margin-inline-start: auto }
.chart-table { min-height: 0 }
.chart :global(td) { height: auto; padding-block: 2px }
.chart :global(td.scene-cell) { padding-inline: 0 }

.name { display: flex; gap: .5rem; align-items: center; line-height: 1.15 }
.name > span:last-child, small { overflow: hidden; text-overflow: ellipsis }
b { color: var(--foreground); font-weight: 600 }
small { display: block; color: var(--muted-foreground); font-weight: 400 }
.scene-header { padding-block: .4rem; line-height: 1.25; vertical-align: bottom }
.chart :global(.opens-day) { border-inline-start: 2px solid var(--primary) }
.shoot-day { display: block; min-height: 2.4em; margin-bottom: .3rem }
.shoot-day :is(b, small) { color: var(--primary-text) }

.bar {
  display: flex;
  gap: .35rem;
  justify-content: start;
  align-items: center;
  width: 100%;
  height: 1.9rem;
  padding: 0 .5rem;
  border-radius: 0;
  background: color-mix(in srgb, var(--kind) 24%, var(--background));
  font-size: .85em;
  print-color-adjust: exact;
  --swatch: 1.5rem;
}

.bar:hover { background: color-mix(in srgb, var(--kind) 40%, var(--background)) }
.bar.begins { border-inline-start: 4px solid var(--kind) }
.bar.clash { box-shadow: inset 0 0 0 2px var(--clash) }

.paper { display: none }

@media print {
  .chart { display: none }
  .upright { display: block }

  /* A scene's column is as wide in the last table, which may have fewer, as in the others. */
  table { table-layout: fixed; width: calc(100% * (var(--scenes) + 1.3) / (var(--across) + 1.3)) }
  th:first-child { width: calc(100% * 1.3 / (var(--scenes) + 1.3)) }
  table + table { break-before: page }
  tr { break-inside: avoid }
  th, td { padding: 2px .3rem; overflow-wrap: anywhere; white-space: normal }
  td.scene-cell { padding-inline: 0 }
  .opens-day { border-inline-start: 2px solid var(--primary) }
  .shoot-day small { white-space: nowrap }
  .bar { gap: .2rem; padding-inline: .15rem }
  .name { print-color-adjust: exact }
}

@media print and (width > 235mm) {
  .upright { display: none }
  .landscape { display: block }
}
