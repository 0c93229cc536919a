// Runs in the page, and describes each element that shows, with the colors that it ends up with.
(() => {
  const layer = [...document.querySelectorAll("main, dialog[open]")].at(-1);
  const pen = new OffscreenCanvas(1, 1).getContext("2d", { willReadFrequently: true });

  // A dialog fades in.
  for (const animation of document.getAnimations()) animation.finish();

  // The color that's left when these are painted in turn.
  const painted = (colors, opacity = 1) => {
    for (const [at, color] of colors.entries()) {
      pen.globalAlpha = at === colors.length - 1 ? opacity : 1;
      pen.fillStyle = color;
      pen.fillRect(0, 0, 1, 1);
    }

    return [...pen.getImageData(0, 0, 1, 1).data.slice(0, 3)];
  };

  // The picture keeps its own colors, so whatever is over it has the night sky behind it.
  const backdrop = it => {
    if (!it) return [matchMedia("(prefers-color-scheme: dark)").matches ? "black" : "white"];
    return it.matches(".scene") ? ["#0a1230"] : [...backdrop(it.parentElement), getComputedStyle(it).backgroundColor];
  };

  const opacityOf = it => (it ? getComputedStyle(it).opacity * opacityOf(it.parentElement) : 1);
  const placeOf = it => (it === layer ? (it.role ?? it.localName) : `${placeOf(it.parentElement)} > ${it.localName}`);
  const shown = [...layer.querySelectorAll(":not(svg *, .sr-only)")].filter(it => it.checkVisibility());
  return shown.map(it => {
    const style = getComputedStyle(it);
    const hasInk = it.matches("svg") || [...it.childNodes].some(node => node.nodeType === Node.TEXT_NODE && node.data.trim());
    const hasBorder = parseFloat(style.borderTopWidth) > 0;
    const edge = hasBorder ? painted([...backdrop(it), style.borderTopColor], opacityOf(it)) : null;
    return {
      name: it.ariaLabel ?? it.textContent.slice(0, 24),
      classes: [...it.classList],
      place: placeOf(it),
      is_button: it.matches("button, [role=tab]"),
      ink: hasInk ? painted([...backdrop(it), style.color], opacityOf(it)) : null,
      fill: painted(backdrop(it)),
      around: painted(backdrop(it.parentElement)),
      edge,
      lines: [hasBorder ? style.borderTopWidth + style.borderTopStyle : "", style.boxShadow, style.textDecorationLine],
      font: hasInk ? [style.fontSize, style.fontWeight, style.fontStyle] : null,
    };
  });
})()
