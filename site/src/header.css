header {
  position: absolute;
  inset: 0 0 auto;
  display: flex;
  align-items: center;
  gap: 2px;
  padding: 8px 8px 14px 14px;
  background: linear-gradient(#070d26, #070d26b0 55%, transparent);
}

h1 { margin: 0 auto 0 0; font: 700 clamp(1.2rem, 4vw, 1.6rem) / 1.4 var(--font-heading); letter-spacing: 0; white-space: nowrap }

button { height: 40px }

@container (width < 40rem) {
  h1 { font-size: 1.2rem }
  button { padding-inline: clamp(6px, 2cqw, 12px) }
  span { display: none }
}
