.chart { display: block; width: 100%; max-height: 11rem }
.axis { stroke: var(--rule); stroke-width: 2 }
text { fill: var(--voice); font: 600 11px var(--font-sans) }
.legend { letter-spacing: .1em }

.stop circle { fill: var(--paper); stroke: var(--rule); stroke-width: 1.5; transition: stroke .6s }
.stop text { text-anchor: middle }
.current circle { stroke: var(--ink); stroke-width: 2 }

.arc { fill: var(--voice); animation: appear 1.2s }
.shaft { fill: none; stroke: var(--voice); stroke-width: 1.5; stroke-dasharray: 3 4 }
.kept .shaft { stroke-dasharray: none }
.due .shaft { stroke-width: 3 }
