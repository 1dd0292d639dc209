.figure { display: block; width: 100%; overflow: visible; user-select: none }
text { text-anchor: middle; dominant-baseline: central }

.captions {
  fill: #6d705f;
  font-size: 13px;
  font-weight: 600;
  letter-spacing: .14em;
  text-transform: uppercase;
}

.tag line { stroke: var(--kind); stroke-width: 1; opacity: .6; pointer-events: none }
.tag text { fill: white; font-size: 14px; font-weight: 700; pointer-events: none }
.disc { fill: var(--kind) }
.ring { fill: none; stroke-width: 2.5; pointer-events: none }
.clash .ring, .clash .disc { stroke: var(--clash); stroke-dasharray: 6 4 }
.clash .disc { stroke-width: 4; stroke-dasharray: none }
.chosen .ring { stroke: #17140f; stroke-width: 1.5 }
.chosen line { stroke-width: 2; opacity: 1 }
.chosen .disc { stroke: #17140f; stroke-width: 3 }
.chosen.clash .ring { stroke: var(--clash); stroke-width: 3 }
