.filming {
  display: grid;
  grid-template-columns: 17rem minmax(0, 66rem);
  gap: 1.25rem;
  align-items: start;
  justify-content: center;
}

.order {
  display: flex;
  flex-direction: column;
  gap: .5rem;
  position: sticky;
  top: 1rem;
  max-height: var(--column-height);
}

.total { margin: 0; color: var(--muted-foreground) }
.total strong { color: var(--foreground); font: 700 1.5rem var(--font-heading) }
.orders { display: flex; flex-wrap: wrap; gap: .35rem }
.days { position: relative; display: grid; gap: .9rem; min-height: 0; overflow-y: auto; scrollbar-width: thin }
.day { display: grid; gap: .3rem; min-width: 0 }
.day .scene-rows { overflow-y: visible }
.sheets { display: grid; gap: 1.25rem }

@media screen and (width < 44rem) {
  .filming { grid-template-columns: minmax(0, 1fr) }
  .order { position: static; max-height: 24rem }
}

@media print {
  .filming, .sheets { display: block }
  .order { display: none }
}
