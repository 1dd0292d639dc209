.filming {
  display: grid;
  grid-template-columns: 19rem minmax(0, 66rem);
  gap: 1.25rem;
  align-items: start;
  justify-content: center;
}

.order {
  display: flex;
  flex-direction: column;
  gap: .5rem;
  position: sticky;
  top: 1rem;
  max-height: var(--column-height);
}

/* The count takes no line of its own, so the first tick doesn't move the boxes under the pointer. */
.order-head { display: flex; gap: .5rem; align-items: center; justify-content: space-between; min-height: 1rem }
.shot-count { margin: 0; color: var(--primary-text); font-weight: 600; line-height: 1rem }

.total { margin: 0; color: var(--muted-foreground) }
.total strong { color: var(--foreground); font: 700 1.5rem var(--font-heading) }
.orders { display: flex; flex-wrap: wrap; gap: .35rem }
.days { position: relative; display: grid; gap: .9rem; min-height: 0; overflow-y: auto; scrollbar-width: thin }
.day { display: grid; grid-template-columns: minmax(0, 1fr); gap: .3rem }
.day .scene-rows { overflow-y: visible }
.day-bar { display: flex; gap: .15rem; align-items: center; padding-inline-end: .2rem }
.day-number { flex: none; padding: .2rem .15rem; font: 700 1.15rem var(--font-heading) }
.day-number:hover { color: var(--primary-text) }

.day-bar input {
  flex: 1;
  min-width: 0;
  padding-inline: .4rem;
  border-color: transparent;
  background: none;
  box-shadow: none;
  font: italic 1.1rem var(--font-heading);
  text-overflow: ellipsis;
}

.day-bar input:hover { border-color: var(--input) }
.day .ghost { flex: none; color: var(--muted-foreground) }
.split-day { width: 2rem; margin-inline: -.35rem .15rem }

.shot-box {
  display: flex;
  flex: none;
  flex-direction: column;
  gap: .1rem;
  align-items: center;
  align-self: stretch;
  justify-content: center;
  padding-inline: .5rem;
  color: var(--muted-foreground);
  font-size: .8em;
  cursor: pointer;
}

/* A day's first scene has no button to start a day, and its box lines up with the others'. */
.shot-box:last-child { margin-inline-end: 1.8rem }

/* The column sets the sheets' width. One that's out of sight would ask for the width it last had. */
.sheets { display: grid; grid-template-columns: minmax(0, 1fr); gap: 1.25rem }

@media screen and (width < 44rem) {
  .filming { grid-template-columns: minmax(0, 1fr) }
  .order { position: static; max-height: 36rem }
}

@media print {
  .filming, .sheets { display: block }
  .order { display: none }
}
