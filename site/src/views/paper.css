.paper { display: none }
h1 { margin: 0; font-size: 30px; text-align: center }
.for { margin: 4px 0 20px; font: italic 16px var(--font-heading); text-align: center }
.line { display: block; width: 100%; margin-bottom: 20px; break-inside: avoid }
.source { fill: #666; font-size: 9px; text-anchor: middle }
.warning-line { margin: 4px 0 }
footer { margin-top: 16px; padding-top: 6px; border-top: 1px solid #bbb; font-size: 12px; break-inside: avoid }
footer p { display: flex; flex-wrap: wrap; gap: 4px 20px; margin: 6px 0 }

@media print {
  .paper { display: block }
}
