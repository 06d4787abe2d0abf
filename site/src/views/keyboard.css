.keyboard { display: block; width: 100%; height: var(--keyboard-height, 164px); user-select: none }
.white { fill: #fffdf8; stroke: #9b9484 }
.black { fill: #26231f; stroke: #000 }
.felt { fill: #8f2b33 }
.held { fill: #b8b1a2 }
.playing { fill: var(--tone) }
.from-both .playing { fill: #e9c33f }
.octave { fill: #6f695d; font-size: 9px; text-anchor: middle }

.hand { opacity: 0.88 }
.hand path { fill: none; stroke: currentColor; stroke-linecap: round; stroke-linejoin: round }
.hand .palm { fill: currentColor }
.outline { color: #b98459; stroke-width: 22 }
.skin { color: #f7d9bb; stroke-width: 19.5 }
.shadow { color: #b98459; stroke-width: 20; opacity: 0 }
.under { opacity: 0.55 }

.tip circle { fill: transparent }
.tip text { fill: #6e4a2d; font-size: 12px; text-anchor: middle }
.pressing circle { fill: #24211c }
.pressing text { fill: #fff; font-size: 13px; font-weight: 700 }

@media (prefers-reduced-motion: no-preference) {
  .hand path { transition: d 140ms ease-out }
  .tip { transition: translate 140ms ease-out }
}
