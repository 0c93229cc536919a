// Runs in the page, and reads a date's colors from a picture of the `clip` around it. Styles alone
// would miss a filter, and the backing that the browser puts behind text in high contrast.
async (date, clip, png) => {
  const picture = await createImageBitmap(new Blob([Uint8Array.from(atob(png), it => it.charCodeAt(0))]));
  const pen = new OffscreenCanvas(picture.width, picture.height).getContext("2d", { willReadFrequently: true });
  pen.drawImage(picture, 0, 0);

  const pixelsIn = ({ x, y, width, height }) => {
    const { data } = pen.getImageData(...[x + scrollX - clip.x, y + scrollY - clip.y, width, height].map(Math.round));
    return Array.from({ length: data.length / 4 }, (_, at) => [...data.slice(4 * at, 4 * at + 3)]);
  };

  // Each color once, with the commonest first.
  const colorsIn = box => {
    const groups = [...Map.groupBy(pixelsIn(box), String).values()];
    return groups.sort((one, other) => other.length - one.length).map(group => group[0]);
  };

  const box = date.getBoundingClientRect();
  const moon = date.querySelector("svg");
  return {
    lines: [...date.querySelectorAll("small, strong")].map(line => ({
      text: line.textContent,
      colors: colorsIn(line.getBoundingClientRect()),
      is_underlined: getComputedStyle(line).textDecorationLine === "underline",
    })),
    moon: moon && colorsIn(moon.getBoundingClientRect()),

    // These run down through the middle of its top edge, from the pixel above it.
    across_edge: pixelsIn({ x: box.x + box.width / 2, y: box.y - 1, width: 1, height: 9 }),
  };
}
