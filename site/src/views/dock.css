.dock {
  grid-area: dock;
  display: grid;
  grid-template-columns: 400px minmax(0, 1fr);
  align-items: center;
  gap: 8px 20px;
  padding: 8px 20px 0;
  background: var(--paper);
  border-top: 1px solid var(--border);
}
.controls { display: grid; gap: 8px; padding-bottom: 8px }
.stepper, .pins, .own { display: flex; align-items: center; gap: 6px }
.pins { flex-wrap: wrap; justify-content: space-between }
h2 { margin: 0 auto 0 6px; font-size: 19px; white-space: nowrap }
h2 small { font-size: 13px; font-weight: 400; color: var(--muted-foreground) }
.lift { font-weight: 400 }
.commentary { margin: 0 }
.trouble { color: var(--trouble) }
select { width: auto }
