.choices { display: grid; gap: 8px }

.choice {
  display: grid;
  grid-template-columns: 28px 1fr;
  gap: 0 12px;
  align-items: center;
  height: auto;
  padding: 10px 14px;
  border-radius: var(--radius);
  background: var(--raised);
  text-align: left;
  white-space: normal;
}

.choice:hover { filter: brightness(1.25) }
.choice :global(svg) { grid-row: span 2; width: 26px; height: 26px; color: var(--gold) }
small { color: var(--mist) }

form { display: grid; grid-template-columns: 1fr auto; align-items: end; gap: 6px 8px; margin: 0 }
form button { align-self: end; height: 40px }
input { height: 40px; background: var(--night); font: 700 1.1rem var(--font-heading); letter-spacing: 0.15em; text-transform: uppercase }
p { grid-column: span 2; min-height: 1.4em; margin: 0; color: var(--coral); font-size: 0.9rem }

@media (forced-colors: active) {
  .choice :global(svg) { color: inherit }
}
