.top-bar {
  grid-area: top;
  display: flex;
  flex-wrap: wrap;
  align-items: center;
  gap: 4px 16px;
  padding: 8px 20px;
  background: var(--paper);
  border-bottom: 1px solid var(--border);
}
hgroup { flex: 1 1 300px; display: flex; flex-flow: row wrap; align-items: baseline; gap: 0 14px; min-width: 0 }
h1 { margin: 0; font-size: 25px; overflow-wrap: anywhere }
p { margin: 0; color: var(--muted-foreground) }
.tools { display: flex; align-items: center; gap: 4px }
