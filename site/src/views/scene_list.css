.scene-list { display: grid; gap: .5rem; align-content: start }

.scene-button {
  display: flex;
  flex: 1;
  flex-wrap: wrap;
  gap: 0 .4rem;
  align-items: center;
  min-width: 0;
  padding: .45rem .6rem;
  border-radius: var(--radius);
  text-align: start;
}

.scene-button:hover { background: var(--secondary) }
.scene-button[aria-current] { background: var(--selected); box-shadow: inset 3px 0 var(--primary) }
.day { margin-inline-start: auto; color: var(--muted-foreground) }
.title { flex: 100%; color: var(--muted-foreground); font-size: .92em; overflow-wrap: anywhere }
