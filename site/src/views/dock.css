.dock {
  grid-area: dock;
  display: grid;
  grid-template-columns: 400px minmax(0, 1fr);
  align-items: center;
  gap: 8px 20px;
  padding: 8px 20px 0;
  background: var(--paper);
  border-top: 1px solid var(--border);
}
.controls { display: grid; gap: 8px; padding-bottom: 8px }
.stepper, .pins, .own { display: flex; align-items: center; gap: 6px }
.pins { flex-wrap: wrap; justify-content: space-between }
h2 { margin: 0 auto 0 6px; font-size: 19px; white-space: nowrap }
h2 small { font-size: 13px; font-weight: 400; color: var(--muted-foreground) }
.implied { font-weight: 400; text-decoration: underline dotted 2px; text-underline-offset: 3px }
.lift { font-weight: 400 }
/* There's room for two lines, so that the buttons stay still from note to note. */
.commentary { display: grid; align-items: center; min-height: 2lh; margin: 0; line-height: 1.25 }
.trouble { color: var(--trouble) }
select { width: auto }

@media (width < 960px) {
  .dock { order: 1; padding-inline: 10px }
}

@media (width < 960px) and (height >= 600px) {
  .dock { position: sticky; bottom: 0; z-index: 5 }
}

@media (width < 700px) {
  .dock { grid-template-columns: minmax(0, 1fr); gap: 0; --keyboard-height: 104px }
  .controls { grid-template-columns: minmax(0, 1fr); gap: 4px; padding-bottom: 4px }
  h2 { margin-left: 2px; font-size: 16px; line-height: 1.1 }
  h2 small { display: block; font-size: 11px }
}
