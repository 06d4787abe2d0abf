text { fill: var(--tone); font-size: 13px; font-weight: 700; text-anchor: middle }
path { fill: none; stroke-linecap: round; pointer-events: none }

.route { stroke: var(--highlighter); stroke-width: 29 }
.broken-route { stroke: var(--trouble); stroke-width: 2; stroke-dasharray: 2 5 }
.rail { stroke: var(--tone); stroke-width: 2.5 }
.lifted { stroke-dasharray: 0.1 6 }
.crossover { stroke: var(--smooth); stroke-width: 2 }
.effortful { stroke-width: 1; stroke-dasharray: 3 4; opacity: 0.75 }

.station { cursor: pointer; outline: none }
.target { fill: transparent }
.blamed { stroke: var(--trouble); stroke-width: 2.5 }
.ring { fill: var(--paper); stroke: var(--tone); stroke-width: 2; transition: scale 120ms }
.gaps { stroke: var(--paper); stroke-width: 3; stroke-linecap: butt; stroke-dasharray: 2.75; stroke-dashoffset: -1.375; transition: scale 120ms }
.implied text { font-weight: 400 }
.station:hover :is(.ring, .gaps) { scale: 1.2 }
.station[aria-pressed="true"] .ring { fill: var(--tone) }
.station[aria-pressed="true"] text { fill: var(--paper) }
