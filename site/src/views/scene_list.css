.scene-list { display: flex; flex-direction: column; gap: .5rem; max-height: var(--column-height) }
.scene-list > button { flex: none }
