.inspector { display: grid; grid-template-columns: minmax(0, 1fr); gap: .7rem; outline: none }
header { display: flex; gap: .5rem; align-items: center }
header input { flex: 1; min-width: 0; font-weight: 600 }
.scope { margin: 0; color: var(--muted-foreground); font-size: .92em }
.changed { margin: 0; font-size: .92em; font-weight: 600 }
.actions { display: flex; flex-wrap: wrap; gap: .35rem }
.pair { display: grid; grid-template-columns: 1fr 1fr; gap: .5rem .8rem; align-items: end }
label { min-width: 0; gap: .15rem; font-size: .92em }
.claims { gap: .4rem; padding-bottom: .4rem; white-space: nowrap }
textarea { min-height: 3rem }
