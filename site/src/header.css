header {
  position: absolute;
  inset: 0 0 auto;
  display: flex;
  align-items: center;
  gap: 2px;
  padding: 8px 8px 14px 14px;
  background: linear-gradient(var(--zenith), var(--zenith-veil) 55%, transparent);
}

/* Whatever the font, this is one row of 40 pixels, since the figures come just below it. */
h1 { margin: 0 auto 0 0; font: 700 clamp(1.2rem, 4vw, 1.6rem) / min(1.4em, 40px) var(--font-heading); letter-spacing: 0; white-space: nowrap }

button { height: 40px; min-height: 0 }

@container (width < 40rem) {
  h1 { font-size: min(1.2rem, 6.5cqw) }
  button { padding-inline: clamp(6px, 2cqw, 12px) }
  span { display: none }
}

@media (forced-colors: active) {
  header { background: Canvas; padding-bottom: 6px }
}
