.slate { display: flex; gap: .6rem; align-items: end }
.short { flex: 0 0 5.2rem }
.long { flex: 1 }
label { min-width: 0; gap: .15rem; color: var(--muted-foreground); font-size: .85em }
input { width: 100%; color: var(--foreground); font-size: var(--font-size); font-weight: 600 }

@media (width < 44rem) {
  .slate { flex-wrap: wrap }
  .short { flex-grow: 1 }
  .long { flex-basis: 100%; order: 1 }
}
