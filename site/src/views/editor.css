.editor { width: min(780px, 100vw - 16px); max-width: none }
form { display: grid; grid-template-columns: minmax(0, 1fr); gap: 10px; max-width: none }
h2 { margin: 0 }
input:not([type]) { font-family: ui-monospace, Menlo, Consolas, "Liberation Mono", monospace; font-size: 16px }
input::placeholder { opacity: 0.6 }
.help { margin: 0; color: var(--muted-foreground); font-size: 13px }
ul.help { display: flex; flex-wrap: wrap; gap: 4px 14px; padding: 0; list-style: none }
li { margin: 0 }
.problem { color: var(--trouble) }
footer .danger { margin-right: auto }
