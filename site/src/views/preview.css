.preview { display: grid; align-content: center; min-height: 150px; padding: 8px 14px; border-radius: 10px; background: var(--desk) }
p { text-align: center }
svg { width: 100% }
text { fill: var(--tone); font-size: 15px; font-weight: 700; text-anchor: middle }
.missing { opacity: 0.35 }
.implied { font-weight: 400 }
