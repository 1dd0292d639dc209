.scene-list { display: flex; flex-direction: column; gap: .5rem; max-height: var(--column-height) }
.scene-list > button { flex: none; white-space: normal }

@media (width < 44rem) {
  .scene-list { max-height: 13.5rem }
}
