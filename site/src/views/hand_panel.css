.who { display: grid; grid-template-columns: minmax(0, 1fr) auto; align-items: end; gap: 8px }
h2 { margin: 0; font-size: 15px }
p { margin: 2px 0 8px; font-size: 13px }
section .segmented { margin-bottom: 8px }
.span { display: grid; grid-template-columns: 56px minmax(0, 1fr) 110px; align-items: center; gap: 6px; min-height: 28px }
.span input { width: 100%; min-height: 0; height: 24px }
.reading { display: flex; justify-content: space-between; align-items: baseline; white-space: nowrap }
small { color: var(--muted-foreground) }
