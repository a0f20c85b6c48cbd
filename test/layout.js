// What a viewer needs of the layout, in any window. layout.py runs this in the page.

// Everything is measured where it comes to rest, however fast the machine is.
document.adoptedStyleSheets = [new CSSStyleSheet()];
document.adoptedStyleSheets[0].replaceSync("* { animation: none !important; transition: none !important }");

const shown = (selector, root = document) =>
  [...root.querySelectorAll(selector)].filter(element => element.checkVisibility());

const box = element => element.getBoundingClientRect();

const nameOf = element =>
  `"${element.ariaLabel ?? (element.className || element.textContent.slice(0, 30) || element.id)}"`;

// Both of these let a pixel go, for rounding.
const overlap = (a, b) =>
  Math.min(a.right, b.right) - Math.max(a.left, b.left) > 1 &&
  Math.min(a.bottom, b.bottom) - Math.max(a.top, b.top) > 1;

const isWithin = (a, b) =>
  a.left > b.left - 1 && a.right < b.right + 1 && a.top > b.top - 1 && a.bottom < b.bottom + 1;

function* overlaps(elements) {
  for (const [k, a] of elements.entries()) {
    for (const b of elements.slice(0, k)) {
      const areNested = a.contains(b) || b.contains(a);
      if (!areNested && overlap(box(a), box(b))) yield `${nameOf(a)} overlaps ${nameOf(b)}`;
    }
  }
}

// A circle of 180 pixels, in the middle of the stage, has nothing over it but a passing notice.
function* nestFaults() {
  const { x, y, width, height } = box(document.querySelector("#stage"));
  if (Math.min(width, height) < 180) return yield `the nest has ${width} by ${height} pixels`;
  for (let turn = 0; turn < 2 * Math.PI; turn += Math.PI / 16) {
    const [across, down] = [width / 2 + 89 * Math.cos(turn), height / 2 + 89 * Math.sin(turn)];
    const top = document.elementFromPoint(x + across, y + down);
    if (!top?.matches("canvas, .toasts, .toasts *")) return yield "the nest is partly covered";
  }
}

// Scrolls as far as a viewer could, and then has to find all of it, uncovered, and in its panel.
function* reachFaults(element) {
  const panel = element.parentElement.closest("header, aside, section, .dish, #stage, dialog");
  const scrollers = [];
  for (let outer = element.parentElement; outer; outer = outer.parentElement) {
    if (getComputedStyle(outer).overflowY != "auto") continue;
    scrollers.push(outer);
    outer.scrollTop += box(element).bottom - box(outer).bottom + 2;
  }

  const { x, y, width, height } = box(element);
  const top = document.elementFromPoint(x + width / 2, y + height / 2);
  if (!isWithin(box(element), box(panel))) yield `${nameOf(element)} is cut off`;
  else if (element.scrollWidth > element.clientWidth + 1) yield `${nameOf(element)} is too narrow`;
  else if (!element.contains(top)) yield `${nameOf(element)} can't be touched`;
  for (const outer of scrollers) outer.scrollTop = 0;
}

// The smallest text is about seven tenths of the viewer's font, whatever that is.
function* fontFaults() {
  const sizeOf = element => parseFloat(getComputedStyle(element).fontSize);
  const small = shown("main *").find(element => sizeOf(element) < 0.68 * sizeOf(document.documentElement));
  if (small) yield `${nameOf(small)} is too small for the viewer's font`;
}

function* panelFaults() {
  const card = document.querySelector(".portrait");
  const panels = shown("header, aside, .middle > *, .dish");
  if (card && getComputedStyle(card).position == "absolute") panels.push(card);
  yield* overlaps(panels);
  for (const panel of panels) {
    if (!isWithin(box(panel), box(document.body))) yield `${nameOf(panel)} leaves the window`;
    if (panel.scrollWidth > panel.clientWidth + 1) yield `${nameOf(panel)} is too narrow`;
    const parts = shown("button, label, h1, h2, p, li, figcaption, #dish, [role=img]", panel);
    yield* overlaps(parts.filter(part => !part.matches(".legend-key")));
    for (const part of parts) yield* reachFaults(part);
  }

  // Only the card may take the legend's place, and nothing may take a control's.
  const needed = `button, label, .portrait > *${card ? "" : ", .news, .legend b"}`;
  for (const part of document.querySelectorAll(`:is(${needed}):not(.open-results, .news *)`)) {
    if (!part.checkVisibility()) yield `${nameOf(part)} is missing`;
  }

  const controls = shown(".middle button, .middle label");
  for (const toast of shown(".toast")) {
    if (controls.some(control => overlap(box(toast), box(control)))) yield "a notice covers a control";
  }
}

// Whatever hides some of the nest keeps the pointer from it, right out to its edge.
function* leakFaults() {
  for (const element of shown("main :not(canvas, aside *, section *, dialog *)")) {
    const { backgroundColor, backgroundImage } = getComputedStyle(element);
    if (backgroundColor == "rgba(0, 0, 0, 0)" && backgroundImage == "none") continue;
    const { x, y, width, height } = box(element);
    const [across, down] = [width / 2 - 2, height / 2 - 2];
    const leaks = [[0, 0], [across, 0], [-across, 0], [0, down], [0, -down]].some(
      ([dx, dy]) => document.elementFromPoint(x + width / 2 + dx, y + height / 2 + dy)?.matches("canvas")
    );
    if (leaks) yield `a tap goes through ${nameOf(element)}`;
  }
}

// A trial's chart is on the page, or else a button opens it, and either way it can be read.
async function chartFaults() {
  if (!document.querySelector(".in-trial")) return [];
  const [record] = shown(".record"), [button] = shown(".open-results");
  if (record) return [...recordFaults(record)];
  if (!button) return ["the chart is missing"];

  await click(button);
  const faults = [...recordFaults(document.querySelector("dialog .record"))];
  const close = document.querySelector("dialog footer button");
  faults.push(...reachFaults(close));
  await click(close);
  return faults;
}

function click(button) {
  button.click();
  return new Promise(resolve => setTimeout(resolve));
}

function* recordFaults(record) {
  const { width, height } = box(record.querySelector(".order > svg"));
  if (width < 150 || height < 50) yield `the plot has ${width} by ${height} pixels`;
  yield* overlaps(shown("h2, .scale span, .axis span, .key, .results li > *, .acts", record));
  for (const part of shown("h2, .key, .results li", record)) yield* reachFaults(part);
}

async function layoutFaults() {
  return [...nestFaults(), ...fontFaults(), ...panelFaults(), ...leakFaults(), ...await chartFaults()];
}
