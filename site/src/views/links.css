path { fill: none; stroke-linecap: round; stroke-linejoin: round }

.within-reach { stroke: transparent; stroke-width: 36 }
.chain { cursor: grab }
.edge { stroke: #33220a; stroke-width: 10 }
.rims { stroke: #33220a; stroke-width: 15 }
.plates { stroke: #c2953a; stroke-width: 7 }
.rollers { stroke: #f5d67f; stroke-width: 12 }
.pins { stroke: #5d4316; stroke-width: 4.5 }
.rims, .rollers, .pins { stroke-dasharray: 0.001 0.999 }
.missing { stroke: #ff7b6e; stroke-width: 4; stroke-dasharray: 7 9 }

.tooth-count circle { fill: var(--good); stroke: #fff; stroke-width: 1.5 }
.tooth-count.few circle { fill: var(--bad) }

.chalk { stroke: #fff8e8; stroke-width: 5 }
.closing { stroke: #fff8e880; stroke-width: 3; stroke-dasharray: 2 10 }
.start { fill: #fff8e8 }
.rejected { stroke: #ff9488; stroke-width: 4; stroke-dasharray: 10 10 }
.clash { fill: #ff4b3a55; stroke: #ff7b6e; stroke-width: 5 }
.preview { stroke: var(--gold); stroke-width: 5 }
.slack { stroke: #f5d67f; stroke-width: 8 }
