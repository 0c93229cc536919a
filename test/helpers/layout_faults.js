// Runs in the page, and lists what's cut off, runs into something else or needs scrolling sideways.
(() => {
  const faults = [];
  const layer = [...document.querySelectorAll("main, dialog[open]")].at(-1);
  const width = document.documentElement.clientWidth;
  const isShown = it => it.checkVisibility() && !it.closest(".sr-only") && it.offsetWidth !== 1;
  const all = selector => [...layer.querySelectorAll(selector)].filter(isShown);
  const name = it => (it.ariaLabel ?? it.textContent).trim().slice(0, 24);
  const spills = (inner, outer) => inner.left < outer.left - 0.5 || inner.right > outer.right + 0.5;
  const spillsDown = (inner, outer) => inner.top < outer.top - 0.5 || inner.bottom > outer.bottom + 0.5;
  const meet = (a, b) =>
    Math.min(a.right, b.right) - Math.max(a.left, b.left) > 0.5 &&
    Math.min(a.bottom, b.bottom) - Math.max(a.top, b.top) > 0.5;

  // The box that scrolls or clips an element. A toast is meant to float over the rest, so it's one too.
  const paneOf = it => {
    const { overflowY, position } = getComputedStyle(it);
    return it === layer || overflowY !== "visible" || position === "fixed" ? it : paneOf(it.parentElement);
  };

  for (const it of [document.documentElement, layer, ...all("*")]) {
    const scrolls = it === document.documentElement || paneOf(it) === it;
    if (scrolls && it.scrollWidth > it.clientWidth) faults.push(`<${it.localName}> is wider than its box`);
  }

  // Each word and icon. A word's box is one em high, without the spacing that its font adds.
  const pieces = all("svg").map(it => ({ text: "an icon", owner: it, box: it.getBoundingClientRect() }));
  const walker = document.createTreeWalker(layer, NodeFilter.SHOW_TEXT);
  for (let node; (node = walker.nextNode()); ) {
    const owner = node.parentElement;
    if (!isShown(owner) || !isShown(paneOf(owner))) continue;
    const em = parseFloat(getComputedStyle(owner).fontSize);
    for (const { 0: text, index } of node.data.matchAll(/\S+/g)) {
      const range = new Range();
      range.setStart(node, index);
      range.setEnd(node, index + text.length);
      const lines = [...range.getClientRects()];
      if (lines.length > 1 && !text.startsWith("http")) faults.push(`"${text}" is broken over two lines`);
      for (const it of lines) {
        pieces.push({ text, owner, box: new DOMRect(it.x, it.y + (it.height - em) / 2, it.width, em) });
      }
    }
  }

  const controls = all("button, input, [role=tab], canvas").map(owner => {
    return { text: name(owner), owner, isControl: true, box: owner.getBoundingClientRect() };
  });
  const parts = [...pieces, ...controls].map(it => {
    return { ...it, pane: paneOf(it.owner.parentElement), isInScene: !!it.owner.closest(".scene") };
  });
  for (const [at, one] of parts.entries()) {
    if (spills(one.box, { left: 0, right: width }) || spills(one.box, one.pane.getBoundingClientRect())) {
      faults.push(`"${one.text}" is cut off`);
    }

    const holder = one.owner.closest("button, [role=tab]")?.getBoundingClientRect();
    if (holder && (spills(one.box, holder) || spillsDown(one.box, holder))) {
      faults.push(`"${one.text}" spills out of its button`);
    }

    for (const other of parts.slice(at + 1)) {
      if (!meet(one.box, other.box) || one.pane !== other.pane) continue;
      const isOverSky = [one, other].some(it => it.owner.matches("canvas")) && one.isInScene && other.isInScene;
      const isLabel = other.isControl && other.owner.contains(one.owner);
      if (!isOverSky && !isLabel) faults.push(`"${one.text}" runs into "${other.text}"`);
    }
  }

  for (const field of all("input")) {
    if (field.clientWidth < 5 * parseFloat(getComputedStyle(field).fontSize)) faults.push("a field has no room for a word");
  }

  return [...new Set(faults)];
})()
