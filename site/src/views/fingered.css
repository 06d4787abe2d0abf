.finger { fill: var(--tone); font-size: 19px; font-weight: 700; text-anchor: middle; pointer-events: none }
.implied { font-weight: 400 }
.slur { fill: var(--faint-ink); pointer-events: none }
