.controls { display: grid; gap: 12px; width: min(100%, 36rem); margin: 0 auto; padding: 0 8px 14px }

.verdict { display: grid; place-items: center; min-height: 2.6em; margin: 0; text-align: center; font-size: 1.1rem; line-height: 1.3 }
.refused { color: var(--coral) }

.actions { display: flex; gap: 8px }
.actions button { height: 46px }
.actions .primary { flex: 1; font-size: 1.05rem; font-weight: 700 }
