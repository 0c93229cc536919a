.prompt { display: flex; align-items: center; justify-content: center; gap: 6px; height: max(28px, 1.75rem); color: var(--mist); font-size: clamp(0.8rem, 3.6cqw, 0.95rem); line-height: 1.1; text-align: center }

.scent { padding: 0 min(10px, 2cqw); color: var(--mint); font: 700 min(1rem, 4.6cqw) var(--font-heading); letter-spacing: 0.06em }
