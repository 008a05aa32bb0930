.margin, .halo { fill: none; stroke: #fff8e850; stroke-width: 2; stroke-dasharray: 6 9 }
.halo { fill: transparent; cursor: grab }
.chosen { fill: #f0c86922; stroke: var(--gold); stroke-width: 5; stroke-dasharray: none }
.blocked { fill: #ff4b3a55; stroke: #ff7b6e }
