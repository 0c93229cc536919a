.streaks { display: flex; flex-wrap: wrap; align-items: center; justify-content: space-between; gap: 6px 24px }
dl { display: flex; gap: 28px; margin: 0 }
dt, p { margin: 0; color: var(--mist); font-size: 0.9rem }
dd { margin: 0; color: var(--gold); font: 700 1.9rem / 1.1 var(--font-heading); font-variant-numeric: lining-nums }
p { max-width: 20rem }

.dates { --columns-that-fit: repeat(auto-fill, minmax(4.5rem, 1fr)); display: grid; grid-template-columns: repeat(7, minmax(0, 1fr)); gap: 6px; list-style: none }
li { margin: 0; scroll-margin: 4px }

/* The dates scroll by themselves, so that showing today doesn't hide what's above them. The padding is for a focus ring. */
.dates { max-height: max(var(--wide-frame-height) - var(--above), 5rem); margin: -4px; padding: 4px; overflow-y: auto }

/* `--above` is the height of the rest of the dialog, with each part to about a quarter of a rem. */
.dates {
  --dialog-edges: 3.25rem; /* Its padding and border, at the top and the bottom. */
  --title: 1.75rem;
  --tabs: 2.5rem;
  --streaks: 3.5rem;
  --three-gaps: 2.5rem;
  --above: calc(var(--dialog-edges) + var(--title) + var(--tabs) + var(--streaks) + var(--three-gaps));
}

/* The streaks' sentence no longer fits beside them, and takes up to three lines below. */
@media (width < 37rem) { .dates { --streaks: 8rem } }

.date { position: relative; display: grid; justify-items: center; gap: 1px; width: 100%; height: auto; padding: 8px 0; border-radius: var(--radius); background: var(--raised) }
.date:hover { filter: brightness(1.2) }
.date[aria-current="date"] { box-shadow: inset 0 0 0 2px var(--frost) }
.date :global(svg) { position: absolute; top: 5px; right: 5px; width: 14px; height: 14px; fill: currentColor }
strong { font: 700 1rem / 1.3 var(--font-heading); letter-spacing: 0.04em }
small { color: var(--mist); font-size: 0.8rem }
.unfinished { color: var(--coral) }
.score { color: var(--mint); font-weight: 700 }
.kept, .kept small { background: var(--gold); color: var(--night) }

/* In high contrast the dates' edges take room, so the columns give way sooner. */
@media (width < 40rem), (forced-colors: active) and (width < 46rem) {
  .dates { grid-template-columns: repeat(4, minmax(0, 1fr)); gap: 4px }
  .date { padding: 5px 0 }
  .date :global(svg) { top: 2px; right: 2px; width: 10px; height: 10px }
  strong { font-size: 0.8rem; letter-spacing: 0 }
  small { font-size: 0.72rem }
}

@media (forced-colors: active) and (width < 22.5rem) {
  .dates { grid-template-columns: var(--columns-that-fit) }
}

/* A kept date stays gold, since the sentence above the dates says that it is. Stet's look gives a current button the
   highlight's fill and text, so the other dates set both. */
@media (forced-colors: active) {
  .date { border: 1px solid ButtonText }
  .date:not(.kept) { forced-color-adjust: auto; background: ButtonFace; color: ButtonText }
  .date[aria-current="date"] { border-width: 4px }
  .date.kept { forced-color-adjust: none }
  .kept[aria-current="date"] { box-shadow: inset 0 0 0 2px Canvas } /* A pale edge would blend into the gold. */
  .unfinished { text-decoration: underline }
}
