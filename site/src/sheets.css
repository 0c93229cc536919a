.frame { display: grid; grid-template-columns: minmax(0, 1fr); gap: 14px; width: min(100vw - 24px, 30rem); border-color: var(--raised); background: var(--panel) }
.wide-frame { width: min(100vw - 24px, 50rem); max-width: none }
@media (width < 30rem) { .wide-frame { padding: 14px } }
.frame > :global(*) { margin: 0 }

header { display: flex; align-items: center; justify-content: space-between }
h2 { margin: 0; font: 700 1.5rem / 1.2 var(--font-heading) }
