.tally {
  position: absolute;
  inset: 58px 0 auto;
  display: flex;
  justify-content: space-between;
  width: min(100%, 54rem);
  margin: 0 auto;
  padding: 0 14px;
  pointer-events: none;
  text-shadow: 0 0 6px var(--zenith), 0 0 14px var(--zenith);
}

.tally > div:last-child { text-align: right }
dt, dd { margin: 0; color: var(--haze); font-size: 0.9rem; font-weight: 500 }
dt + dd { color: white; font: 700 clamp(1.7rem, 5cqw, 3rem) / 1.05 var(--font-heading); font-variant-numeric: lining-nums }

/* On a narrow screen her wings pass behind the figures. */
@container (width < 44rem) {
  .tally { top: 48px; align-items: start; padding: 0 6px }
  .tally > div { padding: 3px 8px 5px; border-radius: var(--radius); background: var(--zenith-shade) }
  dt, dd { font-size: 0.78rem; line-height: 1.25 }
}

@media (forced-colors: active) {
  .tally > div { align-self: start; padding: 3px 8px 5px; border-radius: var(--radius); background: Canvas }
}
