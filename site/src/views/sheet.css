.sheet { display: none }
h1 { margin: 0; font-size: 30px; text-align: center }
.for { margin: 4px 0 20px; font: italic 16px var(--font-heading); text-align: center }
.line { display: block; width: 100%; margin-bottom: 20px; break-inside: avoid }
.warning-line { margin: 4px 0 }
footer { margin-top: 16px; padding-top: 6px; border-top: 1px solid #bbb; font-size: 12px; break-inside: avoid }
footer p { display: flex; flex-wrap: wrap; gap: 4px 20px; margin: 6px 0 }
.colour-key { color: var(--tone); font-weight: 700 }
.colour-key svg { display: inline-block; width: 10px; height: 10px; margin-right: 5px; fill: var(--tone) }

@media print {
  .sheet { display: block }
}
