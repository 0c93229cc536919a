.parts { border-color: var(--raised) }
.parts :global([role="tab"]) { color: var(--mist) }
.parts :global([aria-selected="true"]) { color: var(--gold) }

.part { display: grid; grid-template-columns: minmax(0, 1fr); gap: 14px; padding: 0 }

@media (forced-colors: active) {
  .parts :global([role="tab"]) { padding-inline: 8px; border: 1px solid ButtonText }
  .parts :global([aria-selected="true"]) { background: Highlight; color: HighlightText }
  .parts { gap: 4px }
}
