.phrase {
  background: var(--paper);
  border: 1px solid var(--border);
  border-radius: 12px;
  padding: 10px 16px;
}
.phrase > header { display: flex; flex-wrap: wrap; align-items: center; gap: 8px }
h2 { margin: 0 auto 0 0; font-size: 17px }
.system { display: block; width: 100%; margin-top: 6px; user-select: none }
.note-name { fill: var(--muted-foreground); font-size: 11px; text-anchor: middle }

@media (width < 960px) {
  .phrase { padding: 10px }
}
