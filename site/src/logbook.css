.parts { border-color: var(--raised) }
.parts :global([role="tab"]) { color: var(--mist) }
.parts :global([aria-selected="true"]) { color: var(--gold) }

.part { display: grid; grid-template-columns: minmax(0, 1fr); gap: 14px; padding: 0 }
