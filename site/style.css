@import "stet/look";
@import "./large_text.css";

@palette { color: #ffc83d; gray: cool }

:root {
  color-scheme: dark;
  --zenith: #070d26; /* The top of the sky, as scene/brush.stet has it. The next two let the picture show through. */
  --zenith-veil: #070d26b0;
  --zenith-shade: #070d26a8;
  --night: #0a1230;
  --panel: #131e45;
  --raised: #27366b;
  --frost: #eaf1ff;
  --haze: #cbd8f7;
  --mist: #a6b6dd;
  --gold: #ffc83d;
  --mint: #7cf0c8;
  --coral: #ff9d8f;
  --background: var(--night);
  --foreground: var(--frost);
  --radius: 10px;
  --font-heading: "Iowan Old Style", "Palatino Linotype", Palatino, Georgia, serif;
}

main:focus { outline: none }

dialog { border-color: var(--raised); background: var(--panel) }
[role="alertdialog"] p { color: var(--mist) }

button:not(.primary, .ghost, .plain, .key, [role="tab"]) { border-color: transparent; background: var(--raised) }
button.danger { color: var(--coral) }

/* A high-contrast theme drops fills and shadows, so each style sheet makes its marks again from the theme's colors.
   A filled one needs `forced-color-adjust: none`, or the browser puts a plain backing behind its text. */
@media (forced-colors: active) {
  button:disabled, button[aria-disabled="true"] { border-color: GrayText; color: GrayText; opacity: 1 }
  :focus-visible { outline-color: Highlight }
  button.primary { border-width: 3px }
  button.danger { border: 4px double }
}
