.top-bar {
  grid-area: top;
  display: flex;
  flex-wrap: wrap;
  align-items: center;
  gap: 4px 16px;
  padding: 8px 20px;
  background: var(--paper);
  border-bottom: 1px solid var(--border);
}
.titles { flex: 1 1 300px; display: flex; flex-flow: row wrap; align-items: baseline; gap: 0 14px; min-width: 0 }
#title {
  width: auto;
  min-width: 0;
  max-width: 100%;
  margin-left: -7px;
  padding: 0 6px;
  field-sizing: content;
  font: 700 25px var(--font-heading);
  background: none;
  box-shadow: none;
}
#title:not(:hover, :focus) { border-color: transparent }
p { margin: 0; color: var(--muted-foreground) }
.tools { display: flex; align-items: center; gap: 4px }

@media (width < 700px) {
  .top-bar { padding-inline: 12px }
  .tools { flex: 1 }
  .primary { margin-left: auto }
}
