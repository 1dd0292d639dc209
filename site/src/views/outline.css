.outline {
  stroke: #3d4339;
  stroke-width: 1.8;
  stroke-linecap: round;
  stroke-linejoin: round;
}

.skin { fill: #dfe2cf }
.muscle { fill: none; stroke: #99a088; stroke-width: 1.2 }
.feature { fill: none; stroke-width: 1.5 }
.eye { fill: #3d4339; stroke-width: 1 }
.tusk { fill: #fffdf4; stroke-width: 1.2 }
