.shadow { fill: #0005 }
.teeth { fill: #d9d5cf; stroke: #5c5860; stroke-width: 1.5; stroke-linejoin: round }
.idler .teeth { fill: #8e979f; stroke: #454c54 }
.hole { fill: #2b2530 }
.axle { fill: #f6e3ae; stroke: #5d4316; stroke-width: 1.5 }

.band circle { fill: none; stroke-width: 12 }
.band.clockwise circle { stroke: var(--clockwise) }
.band.clockwise path { fill: #4a2600 }
.band.counterclockwise circle { stroke: var(--counterclockwise) }
.band.counterclockwise path { fill: #fff }

.boss { fill: #3b2a1c; stroke: #7d5a1e; stroke-width: 2 }
.boss, .handle { cursor: pointer }
.handle path { stroke: #d5dae0; stroke-width: 15; stroke-linecap: round }
.knob { fill: #d63c2f; stroke: #6e1710; stroke-width: 2 }
