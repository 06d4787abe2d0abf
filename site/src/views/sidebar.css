aside {
  grid-area: side;
  padding: 6px 18px 18px;
  background: var(--paper);
  border-left: 1px solid var(--border);
  overflow-y: auto;
}
.panel { display: grid; grid-template-columns: minmax(0, 1fr); gap: 16px; margin: 0; padding: 14px 0 0 }
#sidebar-top { scroll-margin-top: 6px }
