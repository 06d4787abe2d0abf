h2 { margin: 0 0 4px; font-size: 15px }
p { margin: 0 }
.joins { margin: 0; padding: 0; list-style: none }
.joins li { margin: 0 }
.joins button { display: flex; justify-content: start; align-items: baseline; gap: 8px; width: 100%; padding: 4px 0; text-align: start }
.joins button:hover span { text-decoration: underline }
.joins b { padding: 1px 8px; border-radius: 10px; background: var(--tone); color: var(--paper); font-size: 12px; white-space: nowrap }
.tally :global(:is(td, th)) { padding: 6px 5px; height: auto; font-size: 13px; white-space: nowrap }
