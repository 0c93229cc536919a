.frame { display: grid; gap: 14px; width: min(100vw - 24px, 30rem); border-color: var(--raised); background: var(--panel) }
.frame > :global(*) { margin: 0 }

header { display: flex; align-items: center; justify-content: space-between }
h2 { margin: 0; font: 700 1.5rem / 1.2 var(--font-heading) }
