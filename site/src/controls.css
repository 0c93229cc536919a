.controls { display: grid; grid-template-columns: minmax(0, 1fr); gap: 12px; width: min(100%, 36rem); margin: 0 auto; padding: 0 8px 14px; container-type: inline-size }

.verdict { display: grid; place-items: center; height: 2.4em; margin: -14px 0 -6px; text-align: center; font-size: clamp(0.95rem, 4.2cqw, 1.1rem); line-height: 1.15; text-wrap: balance }
.refused { color: var(--coral) }

.actions { display: flex; gap: 8px }
.actions button { height: max(46px, 2.5rem) }

/* On a narrow phone its label takes two lines, and leaves the keys where they are. */
.actions .primary { flex: 1; padding: 0 6px; font-size: 1.05rem; font-weight: 700; line-height: 1.1; white-space: normal }

@media (forced-colors: active) {
  .refused { text-decoration: underline wavy }
}
