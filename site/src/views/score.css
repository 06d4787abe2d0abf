.phrase {
  background: var(--paper);
  border: 1px solid var(--border);
  border-radius: 12px;
  padding: 10px 16px;
}
.phrase > header { display: flex; flex-wrap: wrap; align-items: center; gap: 8px }
h2 { margin: 0; font-family: var(--font-heading); font-size: 19px }
.likeness { color: var(--muted-foreground) }
.likeness.differs { color: var(--caution); font-weight: 600 }
.revise { margin-right: auto }
.add { justify-self: center }
.welcome { padding: 56px 20px; text-align: center }
.welcome p { max-width: 44ch; margin: 8px auto 0; color: var(--muted-foreground) }
.system { display: block; width: 100%; margin-top: 6px; user-select: none }
.note-name { fill: var(--muted-foreground); font-size: 11px; text-anchor: middle; pointer-events: none }
.blocked-note { fill: var(--trouble); font-weight: 700 }
.wash { fill: var(--trouble-wash); shape-rendering: crispEdges }
.blocked { background: var(--trouble-wash); color: var(--trouble) }
.column { fill: var(--ink); fill-opacity: 0; cursor: pointer }
.column:hover { fill-opacity: 0.04 }
.column.current { fill-opacity: 0.09 }

@media (width < 960px) {
  .phrase { padding: 10px }
}
