.schedule-box { width: 36rem }
textarea { min-height: 9rem; max-height: 45dvh; line-height: 1.6 }
.mistakes { display: block }
.mistakes ul { margin: .25rem 0 0; padding-inline-start: 1.1rem }
.flaws button { flex: none }
