.staff { fill: var(--ink); pointer-events: none }
.staff-line { stroke: var(--faint-ink); stroke-width: 0.8 }
.bar-line, .ledger, .stem { stroke: var(--ink); stroke-width: 1.1 }
.head, .pen { stroke: var(--ink); stroke-width: 1.5 }
.hollow, .pen { fill: none }
.sign { font-size: 18px; text-anchor: middle }
