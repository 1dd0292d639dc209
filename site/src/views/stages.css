.stages { margin: 0; padding: 0; list-style: none }
li { display: flex; gap: .6rem; align-items: center; padding: .25rem .5rem; border-radius: var(--radius) }
li[aria-current] { background: var(--selected); box-shadow: inset 3px 0 var(--primary) }
.gone :global(.art) { visibility: hidden }
.words { display: grid; flex: 1; line-height: 1.25 }
b { font-weight: 600 }
small, .days, label { color: var(--muted-foreground); font-size: .88em }
.days { display: grid; grid-template-columns: 3.8rem 2rem; gap: .4rem; align-items: center }
.days input { min-width: 0; color: var(--foreground) }
.ahead { margin: 0; color: var(--muted-foreground); font-size: .92em }
