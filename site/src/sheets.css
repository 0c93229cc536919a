.frame { display: grid; grid-template-columns: minmax(0, 1fr); gap: 14px; width: min(100vw - 24px, 30rem) }
.frame > :global(*) { margin: 0 }

/* Its height changes with what it shows, so it hangs from the top and its tabs stay put. */
.wide-frame { --wide-frame-height: 92dvh; width: min(100vw - 24px, 50rem); max-width: none; max-height: var(--wide-frame-height); margin-block: 4dvh auto }
@media (width < 30rem) { .wide-frame { padding: 14px 0.875rem } }

header { display: flex; align-items: center; justify-content: space-between }
h2 { margin: 0; font: 700 1.5rem / 1.2 var(--font-heading) }
