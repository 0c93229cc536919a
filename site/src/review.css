.review { display: grid; grid-template-columns: minmax(0, 1fr); gap: 14px; width: min(100%, 48rem); margin: 0 auto; padding: 6px 14px 40px }

.summary { display: flex; flex-wrap: wrap; align-items: center; justify-content: space-between; gap: 10px 20px }
h2 { margin: 0; font: 700 1.9rem / 1.2 var(--font-heading); outline: none }
h3 { margin: 0; font: 700 1.15rem / 1.3 var(--font-heading) }
p { margin: 2px 0 0; color: var(--mist) }

.dives { --tile: max(34px, 1.75rem); display: flex; flex-wrap: wrap; gap: 4px; margin: 0; border: 0; box-shadow: none }
.dives :global([role="tab"]) { display: grid; gap: 0; justify-items: center; width: calc(var(--tile) + 6px); height: auto; padding: 3px 3px 0; border: 0; border-radius: 10px; box-shadow: none }
.dives :global([aria-selected="true"]) { background: var(--raised); box-shadow: inset 0 0 0 2px var(--frost) }
b { display: grid; place-items: center; width: var(--tile); height: var(--tile); border-radius: 8px; background: var(--raised); color: var(--frost); font: 700 1.2rem var(--font-heading) }
.hit { background: var(--gold); color: var(--night) }
small { height: 1.25rem; color: var(--mint); font-size: 0.8rem; font-weight: 700; line-height: 1.15rem }
.lost { color: var(--coral) }

.play-on { margin-top: 10px }

dl { display: grid; gap: 8px; margin: 12px 0 0 }
dl > div { display: grid; grid-template-columns: 8.5rem 1fr; align-items: baseline; gap: 6px 12px; padding: 9px 12px; border-radius: var(--radius); background: var(--panel) }
dt { color: var(--mist); font-size: 0.9rem }
dd { margin: 0; color: var(--mist) }
ul { display: flex; flex-wrap: wrap; gap: 5px; margin: 0; padding: 0; list-style: none }
li { margin: 0; padding: 3px 8px; border-radius: 6px; background: var(--raised); color: var(--frost); font: 700 0.95rem / 1.4 var(--font-heading); letter-spacing: 0.06em }
.best dt, .best li { color: var(--mint) }
.far li { background: none; color: var(--mist) }
dl li[aria-current="true"] { background: var(--frost); color: var(--night) }

.route { color: var(--frost); font: 700 1rem / 1.8 var(--font-heading); letter-spacing: 0.04em }

@media (width < 30rem) {
  dl > div { grid-template-columns: 1fr }
}

/* A dialog has its own padding, and is the color of a panel. */
:global(dialog) .review { --panel: var(--night); padding: 0 }

@media (forced-colors: active) {
  .dives :global([role="tab"]) { padding: 2px 2px 0; border: 1px solid ButtonText }
  .dives :global([aria-selected="true"]) { forced-color-adjust: none; background: Highlight; color: HighlightText; box-shadow: none }
  b { background: Canvas; color: CanvasText }
  small, .lost { color: inherit }
  .hit, dl li[aria-current="true"] { forced-color-adjust: none; background: CanvasText; color: Canvas }
  .lost, .best dt { text-decoration: underline }
  dl > div, li { border: 1px solid }
  .best li { border-width: 3px }
  .far li { border-style: dashed }
}
