.mark { fill: var(--paper); stroke-width: 1.2; stroke-linecap: round; stroke-linejoin: round; pointer-events: none }
.mark path { fill: none; stroke-width: 1.5 }
.beyond { fill: var(--trouble); stroke: var(--paper) }
.stretch { stroke: var(--caution) }
.crossing { stroke: var(--crossing) }
.black_key { fill: #111; stroke: #fff }
.mark-icon { display: inline-block; width: 22px; height: 18px; vertical-align: -4px; margin-right: 4px }
.dots { stroke: var(--tone); stroke-width: 1.8; stroke-linecap: round; stroke-dasharray: 0 3.6; pointer-events: none }
.implied-icon { --tone: var(--ink); fill: var(--tone); font-size: 15px; text-anchor: middle }
