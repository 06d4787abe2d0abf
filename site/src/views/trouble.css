.verdict { display: grid; gap: 6px; padding: 10px 12px; border-radius: 10px; outline: none; overflow-wrap: anywhere }
.fine { background: var(--success-soft); color: var(--success); font-weight: 600 }
.blocked { background: var(--trouble-wash) }
h2 { margin: 0; color: var(--trouble); font-size: 15px }
p { margin: 0 }
.places, .remedies { display: flex; flex-wrap: wrap; gap: 6px }
.places { max-height: 110px; overflow-y: auto }
.places [aria-pressed="true"] { background: var(--trouble); color: var(--paper) }
.small { background: var(--paper) }
