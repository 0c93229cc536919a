p, li { color: var(--haze); line-height: 1.45 }
strong { color: var(--gold) }

ol { display: grid; gap: 8px; padding-left: 1.4em }
li { margin: 0 }
li::marker { color: var(--gold); font-weight: 700 }

.keys { font-size: 0.85rem; line-height: 1.9 }
.keys span { display: inline-block; margin-right: 12px }
kbd { border: 0; background: var(--raised); color: var(--frost) }
