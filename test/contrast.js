// Reads screenshots, for contrast.py, which runs this in the page.

// Adds these rules to the page's, in place of the last that were added. Nothing then moves between
// one screenshot and the next.
function restyle(rules) {
  const sheet = new CSSStyleSheet();
  sheet.replaceSync(`*, ::before { transition: none !important } ${rules}`);
  document.adoptedStyleSheets = [sheet];
}

const decoded = new Map();

// The red, green and blue of each pixel in a box of a PNG, which is in base 64.
async function pixelsIn(png, { x, y, width, height }) {
  if (!decoded.has(png)) {
    const image = await createImageBitmap(new Blob([Uint8Array.from(atob(png), c => c.charCodeAt())]));
    const pen = new OffscreenCanvas(image.width, image.height).getContext("2d", { willReadFrequently: true });
    pen.drawImage(image, 0, 0);
    decoded.set(png, pen);
  }

  const { data } = decoded.get(png).getImageData(x, y, Math.ceil(width) || 1, Math.ceil(height) || 1);
  return Array.from({ length: data.length / 4 }, (_, k) => [...data.slice(k * 4, k * 4 + 3)]);
}

// This is WCAG's ratio, from 1 to 21. It asks for 3 between the parts of a picture.
function contrast(a, b) {
  const linear = level => level <= 10 ? level / 3294.6 : ((level / 255 + 0.055) / 1.055) ** 2.4;
  const light = ([r, g, b]) => 0.2126 * linear(r) + 0.7152 * linear(g) + 0.0722 * linear(b) + 0.05;
  return Math.max(light(a) / light(b), light(b) / light(a));
}

async function showsColor(png, selector, hex) {
  const color = hex.match(/\w\w/g).map(pair => parseInt(pair, 16));
  for (const element of document.querySelectorAll(selector)) {
    const pixels = await pixelsIn(png, element.getBoundingClientRect());
    if (pixels.filter(pixel => pixel.every((level, k) => Math.abs(level - color[k]) < 4)).length > 8) return true;
  }

  return false;
}

// The contrast between two buttons' backgrounds.
async function groundContrast(png, ...selectors) {
  const grounds = selectors.map(async selector => {
    const { x, y, width } = document.querySelector(selector).getBoundingClientRect();
    return (await pixelsIn(png, { x: x + width / 2, y: y + 4 }))[0];
  });

  return contrast(...await Promise.all(grounds));
}

// A mark is anything that says something without words: a patch of color, or a shape in an SVG.
// This finds them all while the page has its own colors, numbers each kind, and names the kinds.
function findMarks() {
  const isPatch = (element, pseudo) => getComputedStyle(element, pseudo).backgroundColor.startsWith("rgb(");
  const pathTo = element => element.localName == "main" ? "" :
    `${pathTo(element.parentElement)} ${[element.localName, ...element.classList].join(".")}`;

  const kinds = [];
  for (const element of document.querySelectorAll("main :not(button, input, [aria-disabled=true] *)")) {
    const { width, height } = element.getBoundingClientRect();
    const isShape = element instanceof SVGGeometryElement;
    if (!element.checkVisibility() || (isShape ? width + height < 4 : Math.min(width, height) < 1.5)) continue;
    const isItself = isShape || (isPatch(element) && !element.firstChild);
    if (!isItself && !isPatch(element, "::before")) continue;

    const kind = pathTo(element).trim();
    if (!kinds.includes(kind)) kinds.push(kind);
    element.setAttribute(isItself ? "data-mark" : "data-mark-before", kinds.indexOf(kind));
  }

  return kinds;
}

// Hides every mark but those of one kind.
function showOnly(kind) {
  restyle(`
    [data-mark]:not([data-mark="${kind}"]),
    [data-mark-before]:not([data-mark-before="${kind}"])::before { visibility: hidden }
  `);
}

// Whether a kind of mark stands out from the `ground`, which is a screenshot with no marks.
async function standsOut(png, ground, kind) {
  for (const mark of document.querySelectorAll(`[data-mark="${kind}"], [data-mark-before="${kind}"]`)) {
    const { x, y, width, height } = mark.getBoundingClientRect();
    const box = { x: x - 2, y: y - 2, width: width + 4, height: height + 4 };
    const [over, under] = [await pixelsIn(png, box), await pixelsIn(ground, box)];
    if (over.filter((pixel, k) => contrast(pixel, under[k]) >= 3).length >= 3) return true;
  }

  return false;
}
