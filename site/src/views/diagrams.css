svg { display: block; width: 100% }

.masonry { fill: #dcebff; stroke: #dcebff; stroke-width: 50 }
.blocks { fill: #dcebff }
.floor { fill: #2c5c96 }
.garden { fill: #5f9c55 }
.route { fill: none; stroke: var(--yellow); stroke-width: 16; stroke-dasharray: 40 36 }
.boat { fill: #f0604f; stroke: white; stroke-width: 14 }

.hull { fill: #e2ab62 }
.frames { fill: none; stroke: #8a4d20; stroke-width: 3 }
.lost { fill: #7d1d1d; stroke: #7d1d1d; stroke-width: 1 }
.as-built { fill: none; stroke: var(--paper); stroke-width: 4; stroke-linejoin: round }
.leak { fill: #2f9bf0; stroke: white; stroke-width: 3 }
