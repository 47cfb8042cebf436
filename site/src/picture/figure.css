.you { --cloth: #e9ad52; --sleeve: #cf9038; --skin: #d9a07a }
.her { --cloth: #7fb6f2; --sleeve: #5e98dc; --skin: #f1d3bd }

.clothes { fill: var(--cloth) }
.skin { fill: var(--skin) }
.hair { fill: currentColor }
.eye { fill: #1b1b33 }
.legs, .arm, .cane { fill: none; stroke-linecap: round; stroke-linejoin: round }
.legs { stroke: #9a94b8; stroke-width: 4 }
.arm { stroke: var(--sleeve); stroke-width: 5.5 }
.cane { stroke: #d8c3a0; stroke-width: 2 }
