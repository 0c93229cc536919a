.none { margin: 0; padding: 28px 0; color: var(--mist); text-align: center }

.nights :global(tr) { --row-background: var(--panel) }
.nights :global(tbody tr:hover) { --row-background: #1b2958 }
.nights :global(:is(tr, th, td)) { border-color: var(--raised) }
.nights :global(th) { background: var(--panel); color: var(--mist) }
.row-link { color: var(--frost); font: 700 1.1rem var(--font-heading); letter-spacing: 0.08em }
.glimpse { color: var(--gold); font: 700 1.1rem var(--font-heading) }
.unlit { color: var(--mist) }
.unfinished { color: var(--coral) }
.figure { display: inline-block; min-width: 2.2rem; font-weight: 700; text-align: center }
button.figure { position: relative; z-index: 1; padding: 0; font-size: inherit }
.perfect { color: var(--mint); font-size: 0.85rem; white-space: nowrap }
.perfect :global(svg) { display: inline; margin-right: 3px; vertical-align: -2px }

.pages { justify-content: center }
.pages :global([aria-current]) { box-shadow: inset 0 0 0 2px var(--frost) }

@media (forced-colors: active) {
  .row-link { padding-inline: 6px }
  .unfinished { text-decoration: underline }
  .pages :global([aria-current]) { background: Highlight; color: HighlightText; box-shadow: none }
}
