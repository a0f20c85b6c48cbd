// The layout's rules, each in a function of its own. layout.py has the windows and the scenes, and
// runs this in the page.

// In pixels, whatever the font.
const LEAST_NEST = 180, LEAST_TOUCH_TARGET = 44;

// Everything is measured where it comes to rest, however fast the machine is.
document.adoptedStyleSheets = [new CSSStyleSheet()];
document.adoptedStyleSheets[0].replaceSync("* { animation: none !important; transition: none !important }");

const shown = (selector, root = document) =>
  [...root.querySelectorAll(selector)].filter(element => element.checkVisibility());

const box = element => element.getBoundingClientRect();

const nameOf = element =>
  `"${element.ariaLabel ?? (element.className || element.textContent.slice(0, 30) || element.id)}"`;

const overlap = (a, b) =>
  Math.min(a.right, b.right) > Math.max(a.left, b.left) &&
  Math.min(a.bottom, b.bottom) > Math.max(a.top, b.top);

// Both of these let a pixel go, for rounding.
const isTooNarrow = element => element.scrollWidth > element.clientWidth + 1;

const isWithin = (a, b) =>
  a.left > b.left - 1 && a.right < b.right + 1 && a.top > b.top - 1 && a.bottom < b.bottom + 1;

function* overlaps(elements) {
  for (const [k, a] of elements.entries()) {
    for (const b of elements.slice(0, k)) {
      const areNested = a.contains(b) || b.contains(a);
      if (!areNested && overlap(box(a), box(b))) yield `${nameOf(a)} overlaps ${nameOf(b)}`;
    }
  }
}

// The card is in the controls' panel, unless it's in the census's place.
const panels = () => [
  ...shown("header, aside, .middle > *, .dish"),
  ...shown(".portrait").filter(card => getComputedStyle(card).position == "absolute"),
];

// ## In every window that README.md allows

function* stageFaults() {
  const { width, height } = box(document.querySelector("#stage"));
  if (Math.min(width, height) < LEAST_NEST) yield `the nest has ${width} by ${height} pixels`;
}

// A circle of that size, in the middle of the stage, has nothing over it but a notice.
function* coverFaults() {
  const { x, y, width, height } = box(document.querySelector("#stage"));
  const radius = LEAST_NEST / 2 - 1;
  for (let turn = 0; turn < 2 * Math.PI; turn += Math.PI / 16) {
    const [across, down] = [width / 2 + radius * Math.cos(turn), height / 2 + radius * Math.sin(turn)];
    const top = document.elementFromPoint(x + across, y + down);
    if (!top?.matches("canvas, .alert, .toasts, .toasts *")) return yield "the nest is partly covered";
  }
}

// Scrolls as far as a viewer could, and then has to find all of it, uncovered, and in its panel.
function* reachFaults(element) {
  const panel = element.parentElement.closest("header, aside, section, .dish, #stage, dialog");
  const scrollers = [];
  for (let outer = element.parentElement; outer; outer = outer.parentElement) {
    if (getComputedStyle(outer).overflowY != "auto") continue;
    scrollers.push(outer);
    outer.scrollTop += box(element).bottom - box(outer).bottom + 2;
  }

  const { x, y, width, height } = box(element);
  const top = document.elementFromPoint(x + width / 2, y + height / 2);
  if (!isWithin(box(element), box(panel))) yield `${nameOf(element)} is cut off`;
  else if (isTooNarrow(element)) yield `${nameOf(element)} is too narrow`;
  else if (!element.contains(top)) yield `${nameOf(element)} can't be touched`;
  for (const outer of scrollers) outer.scrollTop = 0;
}

// The smallest text is about seven tenths of the viewer's font, whatever that is.
function* fontFaults() {
  const sizeOf = element => parseFloat(getComputedStyle(element).fontSize);
  const small = shown("main *").find(element => sizeOf(element) < 0.68 * sizeOf(document.documentElement));
  if (small) yield `${nameOf(small)} is too small for the viewer's font`;
}

// The panels are apart and in the window, and so is what's in each of them.
function* panelFaults() {
  yield* overlaps(panels());
  yield* overlaps(shown(".dish > *"));
  yield* overlaps(shown(".middle button, .middle label"));
  if (isTooNarrow(document.documentElement)) yield "the page is wider than the window";
  for (const panel of panels()) {
    if (!isWithin(box(panel), box(document.body))) yield `${nameOf(panel)} leaves the window`;
    if (isTooNarrow(panel)) yield `${nameOf(panel)} is too narrow`;
    const parts = shown("button, label, h1, h2, p, li, figcaption, #dish, [role=img]", panel);
    yield* overlaps(parts.filter(part => !part.matches(".legend-key")));
    for (const part of [...parts, ...shown(".legend b, .portrait > *", panel)]) yield* reachFaults(part);
  }
}

// Only the card may take the legend's place, and nothing may take a control's.
function* missingFaults() {
  const census = document.querySelector(".portrait") ? "" : ", .news, .legend b";
  const needed = `:is(button, label, .portrait > *${census}):not(.open-results, .news *)`;
  for (const part of document.querySelectorAll(needed)) {
    if (!part.checkVisibility()) yield `${nameOf(part)} is missing`;
  }
}

function* noticeFaults() {
  const controls = shown(".middle button, .middle label");
  for (const toast of shown(".toast")) {
    if (controls.some(control => overlap(box(toast), box(control)))) yield "a notice covers a control";
  }
}

// Whatever hides some of the nest keeps the pointer from it, right out to its edge.
function* leakFaults() {
  for (const element of shown("main :not(canvas, aside *, section *, dialog *)")) {
    const { backgroundColor, backgroundImage } = getComputedStyle(element);
    if (backgroundColor == "rgba(0, 0, 0, 0)" && backgroundImage == "none") continue;
    const { x, y, width, height } = box(element);
    const [across, down] = [width / 2 - 2, height / 2 - 2];
    const leaks = [[0, 0], [across, 0], [-across, 0], [0, down], [0, -down]].some(
      ([dx, dy]) => document.elementFromPoint(x + width / 2 + dx, y + height / 2 + dy)?.matches("canvas")
    );
    if (leaks) yield `a tap goes through ${nameOf(element)}`;
  }
}

// A trial's chart is on the page, or else a button opens it, and either way it can be read.
async function chartFaults() {
  if (!document.querySelector(".in-trial")) return [];
  const [record] = shown(".record"), [button] = shown(".open-results");
  if (record && button) return ["the chart is on the page, and has a button too"];
  if (record) return [...recordFaults(record)];
  if (!button) return ["the chart is missing"];

  await click(button);
  const faults = [...recordFaults(document.querySelector("dialog .record"))];
  const close = document.querySelector("dialog footer button");
  faults.push(...reachFaults(close));
  await click(close);
  return faults;
}

function click(button) {
  button.click();
  return new Promise(resolve => setTimeout(resolve));
}

function* recordFaults(record) {
  const { width, height } = box(record.querySelector(".order > svg"));
  if (width < 150 || height < 50) yield `the plot has ${width} by ${height} pixels`;
  yield* overlaps(shown("h2, .scale span, .axis span, .key, .results li > *, .acts", record));
  for (const part of shown("h2, .key, .results li", record)) yield* reachFaults(part);
}

async function layoutFaults() {
  const rules = [stageFaults, coverFaults, fontFaults, panelFaults, missingFaults, noticeFaults, leakFaults];
  return [...rules.flatMap(rule => [...rule()]), ...await chartFaults()];
}

// ## In a roomy window

// Every control and line of text is in sight at once, with nothing to scroll.
function* scrollFaults() {
  yield* overlaps(shown("button, label, .toast > :first-child"));
  for (const part of shown("button, label, h1, h2, main p, main li, figcaption")) {
    if (!panels().some(panel => isWithin(box(part), box(panel)))) yield `${nameOf(part)} is out of sight`;
  }
}

// "Put them back" is there to mend a stray tap, so it's large enough for a finger.
function* touchFaults() {
  if (!matchMedia("(pointer: coarse)").matches) return;
  const { width, height } = box(document.querySelector(".dish button"));
  if (Math.min(width, height) < LEAST_TOUCH_TARGET) yield `"Put them back" has ${width} by ${height} pixels`;
}

const roomyFaults = () => [...scrollFaults(), ...touchFaults()];

// ## On an ordinary phone

// On a fresh page, the nest is about as large as the window's width allows,
// with the census below it and the controls below that.
function* phoneFaults() {
  const [stage, census, controls] = ["#stage", ".census", ".controls"].map(name => box(shown(name)[0]));
  if (stage.width != innerWidth || stage.height < 0.9 * innerWidth) yield "the nest doesn't fill the width";
  if (stage.bottom > census.top || census.bottom > controls.top) yield "the panels aren't below the nest";
  if (controls.bottom > innerHeight || controls.right > innerWidth) yield "the controls leave the window";
}
