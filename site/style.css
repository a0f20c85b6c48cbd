@import "stet/look";
@palette { color: #ff6b9d; gray: warm }

/* There are two layouts, and every window has just one of them. This sheet has five sections, and
   where two of them set the same thing, the later one wins.

   1. The parts       How each thing looks, in any window.
   2. Less room       What any narrow or short window packs closer or leaves out.
   3. Wide            The panels stand on either side of the nest. A large window has a trial's chart
                      below it, and a short one moves the card.
   4. Upright         The panels go above and below the nest. A small phone has a closer version.
   5. High contrast   What keeps its own colors in such a theme.

   Windows are measured in ems, since the panels grow with the viewer's font. An em is usually 16px. */

/* ---------- 1. The parts ---------- */

:root {
  --font-heading: "Iowan Old Style", "Palatino Linotype", Palatino, Georgia, serif;
  --font-size: 0.875rem;
  --radius: 10px;
  --glass: rgb(14 13 12 / 0.9);
  --hairline: 1px solid rgb(255 255 255 / 0.09);
  --ground: #171513;
  --faint: #b9b0a8;
  --twin: #c9a7ff;
}

html, body { height: 100%; overflow: hidden; background: #0b100c; }

/* The canvas fills the window. The rest is a grid over it, whose empty parts let the pointer through. */
canvas { position: fixed; inset: 0; width: 100%; height: 100%; touch-action: none; cursor: crosshair; }

main { display: grid; height: 100dvh; padding: 1rem; color: #f4eee8; background: none; user-select: none; }

header, aside, .dish, .middle > * { position: relative; }
.dish, .middle { pointer-events: none; }
/* Whatever hides some of the nest keeps the pointer from it. */
.dish > *, .middle > section, #stage :is(button, .alert) { pointer-events: auto; }
.dish { text-shadow: 0 1px 4px black, 0 1px 10px black; }
p, h1, h2, figure { margin: 0; }

header { grid-area: header; }
h1 { font: italic 500 1.75rem/1.1 var(--font-heading); letter-spacing: -0.01em; }
.openers { display: flex; flex-wrap: wrap; gap: 0.35rem; margin-top: 0.75rem; }
.openers button { font-size: 0.875rem; }
header p { margin-top: 0.5rem; color: #ddd5cd; }

.middle { grid-area: stage; display: flex; flex-direction: column; }
#stage { display: grid; flex: 1; place-items: center; min-height: 0; }

aside { display: grid; grid-auto-rows: max-content; gap: 0.75rem; max-height: 100%; overflow-y: auto; }

header, aside, .middle > section {
  padding: 0.85rem;
  background: var(--glass);
  border: var(--hairline);
  border-radius: 14px;
}

/* The census. art/colors.stet has the same colors, for the ants. */

.job-nursing { --job: #ff6b9d; }
.job-building { --job: #45e8ae; }
.job-milling { --job: #ffb52b; }
.job-foraging { --job: #66a8ff; }
.job-idle { --job: #8f8782; }

.census { grid-area: census; align-self: end; }
h2 { margin-bottom: 0.3rem; font: 600 0.8rem var(--font-sans); }

.news { min-height: 2lh; font: italic 1.1rem/1.3 var(--font-heading); transition: color 1s; }
.news .link { font: 0.8rem var(--font-sans); text-decoration: underline; }
.news.headline { color: #ff9cbd; }

.legend { display: grid; gap: 0.15rem; margin: 0; padding: 0; list-style: none; font-variant-numeric: tabular-nums; }
.legend li { display: flex; align-items: baseline; gap: 0.5rem; margin: 0; }
.legend li::before { content: ""; width: 0.65rem; height: 0.65rem; background: var(--job); border-radius: 50%; }
.legend span { flex: 1; }
.legend small, .axis { font-size: 0.75rem; color: var(--faint); }
.legend b { min-width: 2rem; text-align: end; color: var(--job); }

/* In a trial, the legend has a column for each nest. */
.legend-key { display: flex; justify-content: end; gap: 0.5rem; font-size: 0.75rem; }
.legend-key span { min-width: 2rem; text-align: end; }
.legend-key .twins { color: var(--twin); }
main:not(.shows-twin) .legend .twins, .shows-twin .legend .yours { font-weight: 400; }

.bars { display: flex; gap: 2px; }
.bars div { display: flex; flex: 1; flex-direction: column-reverse; }
.bars i { background: var(--job); transition: height 0.25s linear; }
.bars .job-idle, .timeline .job-idle { opacity: 0.5; }
.axis { display: flex; justify-content: space-between; margin-top: 0.15rem; }

.timeline svg { display: block; width: 100%; height: min(4.5rem, 8dvh); background: rgb(255 255 255 / 0.04); }
.timeline polygon { fill: var(--job); }

/* Controls */

.controls { grid-area: controls; align-self: start; }
.toolbox { display: grid; gap: 0.35rem; }
.hint { min-height: 2lh; font-size: 0.8rem; color: var(--faint); }
.playback { display: flex; justify-content: space-between; }
:is(.toolbox, .playback) [aria-pressed="true"] { color: #17120f; background: #f4eee8; }

/* Help */

.help { width: min(38rem, 100%); max-width: calc(100vw - 2rem); user-select: text; }
.help dl { display: block; columns: 15rem; column-gap: 2rem; }
.help h2 { font: italic 500 1.5rem var(--font-heading); outline: none; }
.help h3 { margin: 1rem 0 0; font: italic 500 1.2rem var(--font-heading); }
.help p { margin-block: 0.6rem; color: inherit; }

/* The dish */

.dish { grid-area: dish; display: grid; place-items: center; }
.dish figcaption { grid-area: count; }
.dish button { grid-area: button; gap: 0.2rem; width: 100%; height: auto; padding-block: 0.5rem; font-size: 0.8rem; line-height: 1.2; }

#dish {
  grid-area: bowl;
  aspect-ratio: 1;
  background: radial-gradient(ellipse 40% 22% at 32% 18%, rgb(255 255 255 / 0.13), transparent);
  border: 2px solid rgb(215 235 240 / 0.45);
  border-radius: 50%;
  box-shadow: inset 0 0 12px rgb(215 235 240 / 0.3), 4px 8px 18px rgb(0 0 0 / 0.6);
}

/* The ant who's being watched */

.portrait { display: grid; gap: 0.3rem; padding-top: 0.4rem; border-top: var(--hairline); }
.portrait .title { display: flex; align-items: center; justify-content: space-between; }
.portrait h2 { margin: 0; font: italic 1.15rem var(--font-heading); }
.portrait .caption { min-height: 2lh; font-size: 0.85rem; }
.portrait h2 small { font-size: 0.9rem; color: var(--twin); }
.portrait .counterpart { min-height: 2lh; font-size: 0.8rem; color: var(--twin); }
.shows-twin .portrait .counterpart { color: var(--faint); }
.portrait .meter-key { min-height: 2lh; }

.meter { display: grid; grid-template-columns: 3.6rem 1fr; align-items: center; font-size: 0.75rem; color: var(--job); }
.meter div, .career { position: relative; height: 0.55rem; background: rgb(255 255 255 / 0.1); }
.meter i, .meter b, .career i { position: absolute; inset-block: 0; background: var(--job); }
.meter i, .meter b { transition: width 0.3s, left 0.3s; }
/* The mark ends at her threshold, so that it can't hide a bar that only just passes. */
.meter b { inset-block: -3px; width: 2px; margin-left: -2px; background: white; }
.career { height: 0.8rem; margin-top: 0.3rem; }

/* A trial. The twin's color is also a frame around the window, for as long as it's shown. */

.middle > .trial-bar { display: flex; flex-wrap: wrap; align-items: center; gap: 0.35rem; padding: 0.45rem 0.6rem; }
.trial-bar .shown { flex: 1; min-width: 5rem; margin: 0; font: italic 500 1.15rem var(--font-heading); white-space: nowrap; }
.trial-bar .swap { min-width: 7.2rem; }
.switches { display: flex; flex-wrap: wrap; align-items: center; gap: 0.3rem 0.6rem; margin-left: 0.25rem; font-size: 0.85rem; }
.switches small { color: var(--faint); }
.switches label { display: flex; align-items: center; gap: 0.35rem; }

.shows-twin .shown, .shows-twin .dish { color: var(--twin); }
.shows-twin::after { content: ""; position: fixed; inset: 0; border: 3px solid var(--twin); pointer-events: none; }

/* A refusal shows at the top of the stage, where it covers no control. */
#stage { anchor-name: --stage; }
@supports (anchor-name: --stage) {
  .toasts {
    --toasts-inset: anchor(top) calc(anchor(right) + var(--zoom-column, 0px)) auto anchor(left);
    position-anchor: --stage;
    width: auto;
    max-width: 26rem;
    margin: 0 auto;
    padding: 0.4rem;
  }
}
.toast { font-size: 0.8rem; }
.toast kbd { display: none; }

/* The record. "Results" opens it in a dialog, unless the window is large enough to have it on the page. */

.record { display: grid; grid-template: "order results" minmax(0, 1fr) "acts results" auto / minmax(0, 1fr) 13.5rem; gap: 0.2rem 1rem; }
.middle > .record { display: none; }
.record .yours { --ink: #f4eee8; }
.record .twins { --ink: var(--twin); }
.record .previous { --ink: #968e88; }

.order { grid-area: order; display: grid; grid-template: "title title" auto ". flags" 1.4rem "scale plot" minmax(0, 1fr) ". axis" auto "key key" auto / 2.4rem minmax(0, 1fr); }
.order h2 { grid-area: title; margin-bottom: 0.1rem; }
.order .axis { grid-area: axis; }
.order > svg { grid-area: plot; width: 100%; height: 100%; overflow: visible; background: rgb(255 255 255 / 0.04); }
.order polyline, .order line { fill: none; stroke-linejoin: round; vector-effect: non-scaling-stroke; }
.order polyline { stroke: var(--ink); stroke-width: 2; }
/* The twin's is wider, so that it shows while the nest's lies over it. */
.order polyline.twins { stroke-width: 4; opacity: 0.7; }
.order polyline.previous { stroke-width: 1.5; opacity: 0.7; }
.order .limit { stroke: var(--faint); stroke-dasharray: 3 4; }
.order .mark { stroke: #ff9cbd; }
.order .key { grid-area: key; display: flex; align-items: center; gap: 0.35rem; margin-top: 0.1rem; font-size: 0.75rem; line-height: 1.2; color: var(--faint); }
/* A long trial's curve thickens to a band, so the crosses have a dark edge to show on that. */
.crosses {
  grid-area: plot;
  position: relative;
  filter: drop-shadow(1px 0 var(--ground)) drop-shadow(-1px 0 var(--ground)) drop-shadow(0 1px var(--ground)) drop-shadow(0 -1px var(--ground));
  pointer-events: none;
}
.crosses svg, .key svg { flex: none; width: 0.55rem; height: 0.55rem; overflow: visible; stroke: var(--ink, currentColor); }
.crosses svg { position: absolute; translate: -50% -50%; }
.crosses path, .key path { stroke-width: 0.14; }
/* The twin's are larger, so that they show when both nests broke together. */
.crosses .twins { scale: 1.35; }
.flags, .scale { position: relative; font-size: 0.7rem; line-height: 1; }
.flags { grid-area: flags; color: #ff9cbd; }
/* A flag stands above the scale's top label, which one at the very start would run into. */
.flags span { position: absolute; bottom: 0.5rem; display: flex; translate: -50% 0; }
.scale { grid-area: scale; color: var(--faint); }
.scale span { position: absolute; right: 0.5rem; translate: 0 -50%; }
.flags svg, .acts svg { width: 0.85rem; height: 0.85rem; color: #ff9cbd; }

.results { grid-area: results; display: grid; align-content: start; gap: 0.35rem; margin: 0; padding: 0; font-size: 0.8rem; line-height: 1.2; list-style: none; }
.results li { display: grid; grid-template-columns: auto auto 1fr; align-items: center; gap: 0 0.35rem; margin: 0; color: var(--ink); }
.results li::before { content: ""; width: 0.7rem; height: 3px; background: var(--ink); }
.results b { text-align: end; }
.results small, .results em { grid-column: 2 / -1; font-size: 0.75rem; color: inherit; }

.acts { grid-area: acts; height: 2lh; overflow-y: auto; font-size: 0.75rem; line-height: 1.35; color: var(--faint); }
.acts ol { display: flex; flex-wrap: wrap; gap: 0 0.8rem; margin: 0; padding: 0; list-style: none; }
.acts li { display: flex; align-items: center; gap: 0.25rem; margin: 0; }

.results-dialog { width: min(46rem, 100%); max-width: calc(100vw - 1rem); }
.results-dialog .record { height: min(20rem, 100dvh - 9rem); min-height: 12.5rem; }
.results-dialog .acts { height: 3lh; }

/* ---------- 2. Less room ---------- */

@media (width < 62.5em) {
  main { padding: 0.5rem; }
  h1 { font-size: 1.4rem; }
  .openers button, .trial-bar button { padding-inline: 0.55rem; font-size: 0.85rem; }
  .in-trial .legend { font-size: 0.8rem; }
  .in-trial .legend li, .legend-key { gap: 0.25rem; }
  .in-trial .legend b, .legend-key span { min-width: 1.9rem; }
}

@media (width < 35em) {
  .results-dialog .record { grid-template: "order" 13rem "acts" auto "results" auto / minmax(0, 1fr); gap: 0.6rem; height: auto; }
}

@media (width < 24.375em) { .openers button { padding-inline: 0.35rem; font-size: 0.8rem; } }

/* The census's charts go by pixels, so that a large font only makes them scroll. */
@media (height < 700px) { .timeline { display: none; } }
@media (height < 560px) { .ages { display: none; } }
@media (height < 35em) { header p, .hint { display: none; } }
@media (height < 25em) { .in-trial h1 { display: none; } }

/* ---------- 3. Wide ---------- */

@media (aspect-ratio >= 1.15) {
  main {
    position: relative;
    grid-template:
      "header stage controls" auto
      "census stage controls" minmax(0, 1fr)
      "census stage dish" auto / 19rem minmax(0, 1fr) 15rem;
    gap: 0.75rem 0;
  }

  .middle { margin-block: -1rem; }
  .middle > .trial-bar { margin: 1rem 0.75rem 0; }

  .census { gap: 0.9rem; }
  .legend-key { margin-bottom: -0.8rem; }
  .bars { height: min(6rem, 11dvh); }

  .toolbox { grid-template-columns: 1fr 1fr; }
  .toolbox button { justify-content: start; padding-inline: 0.55rem; font-size: 0.875rem; }
  .toolbox button:last-child { grid-column: span 2; justify-content: center; }
  .playback { padding-top: 0.5rem; border-top: var(--hairline); }

  /* The button is beside the dish, where it takes no height from the card. */
  .dish { grid-template: "bowl button" "count ." / minmax(0, 1fr) 4.5rem; gap: 0.35rem; }
  .dish button { flex-direction: column; padding-inline: 0.2rem; white-space: normal; }
  #dish { width: min(10.5rem, 19dvh, 100%); }

  /* Large. The record's height is fixed, so that the nest doesn't shift as it fills. */
  @media (width >= 68.75em) and (height >= 38.75em) {
    .middle > .record { display: grid; height: 13rem; margin: 0 0.75rem 1rem; padding: 0.6rem 0.85rem; }
    .open-results { display: none; }
  }

  /* Narrow. */
  @media (width < 62.5em) {
    main { grid-template-columns: 14rem minmax(0, 1fr) 13.5rem; }
    .middle { margin-block: -0.5rem; }
    .middle > .trial-bar { margin: 0.5rem 0.4rem 0; }
    .toolbox button { padding-inline: 0.35rem; }
  }

  /* Not tall. In a trial the card is longer, and takes the hint's room. */
  @media (height < 53.75em) {
    .in-trial:has(.portrait) .hint { display: none; }
  }

  /* Short, or nearly so with a touch screen's larger buttons. In a trial the card moves. */
  @media (height < 43.75em) or ((pointer: coarse) and (height < 48.75em)) {
    .in-trial { container: moved-card / inline-size; }
    .in-trial header p { display: none; }
  }

  /* A phone on its side. The card always moves. */
  @media (height < 35em) {
    main { container: moved-card / inline-size; }
    .portrait { gap: 0.15rem; }

    .in-trial, main:has(.portrait) {
      grid-template-columns: clamp(14rem, 35vw, 19rem) minmax(0, 1fr) 13.5rem;
      row-gap: 0.4rem;

      header, aside { padding-block: 0.5rem; }
      .openers { margin-top: 0.4rem; }
    }
  }

  /* The two cases above turn this on by naming the container, whose width doesn't matter. The card
     leaves the controls' panel for the census's place, and takes that panel's look with it. */
  @container moved-card (width > 0) {
    main:has(.portrait) .census { display: none; }
    .controls { position: static; z-index: 0; }
    .portrait {
      position: absolute;
      grid-area: census;
      inset: auto 0 0;
      max-height: 100%;
      padding: 0.3rem 0.85rem 0.5rem;
      overflow-y: auto;
      background: inherit;
      border: inherit;
      border-radius: inherit;
    }
  }
}

/* ---------- 4. Upright ---------- */

/* The nest gets its room first, and the census or the card scrolls in what's left. If a large font
   leaves too little, the whole page does. */
@media (aspect-ratio < 1.15) {
  main {
    grid-template:
      "header dish" auto
      "stage stage" minmax(min-content, 1fr)
      "census census" minmax(4.5rem, auto)
      "controls controls" min-content / minmax(0, 1fr) auto;
    gap: 0.4rem;
    overflow-y: auto;
  }

  header, aside { gap: 0.4rem; padding: 0.6rem; }
  aside { scrollbar-width: thin; }
  header { align-self: start; }
  header p, .timeline, .ages h2, .legend small { display: none; }
  .openers { margin-top: 0.5rem; }

  .middle { margin: 0 -0.5rem; }
  .middle > .trial-bar { margin: 0 0.5rem; }
  #stage { min-height: 180px; }
  #stage .zoomable-buttons { flex-direction: column; }
  .toasts { --zoom-column: 2.5rem; }

  .census { grid-template: "news news" max-content "legend ages" max-content / 8rem 1fr; gap: 0.3rem 1rem; }
  .in-trial .census { grid-template: "news news" max-content "key ages" max-content "legend ages" max-content / 9rem 1fr; }
  .news { grid-area: news; font-size: 1rem; }
  .legend-key { grid-area: key; margin-bottom: -0.3rem; }
  .legend { grid-area: legend; gap: 0; font-size: 0.8rem; line-height: 1.35; }
  .ages { grid-area: ages; }
  .in-trial .ages { align-self: end; }
  .bars { height: 4.2rem; }

  .controls { grid-template-columns: 1fr auto; align-items: center; }
  .toolbox { grid-column: span 2; grid-template-columns: repeat(5, 1fr); }
  .toolbox button { flex-direction: column; justify-content: center; gap: 0.1rem; height: auto; padding: 0.35rem 0; font-size: 0.8rem; }

  .dish { grid-template: "bowl count" "button button" / auto 3rem; align-self: start; gap: 0.25rem; font-size: 0.75rem; line-height: 1.2; text-align: center; }
  .dish button { padding-inline: 0; white-space: nowrap; }
  #dish { width: min(7rem, 9dvh, 16vw); }

  /* The card stays in the controls' panel, which takes the census's room. */
  main:has(.portrait) { grid-template-rows: auto minmax(min-content, 1fr) 0 minmax(9rem, auto); }
  main:has(.portrait) .census { display: none; }
  .portrait { grid-column: span 2; }
  .portrait .caption, .portrait .counterpart { min-height: 0; }

  /* A small phone. The title and the hint go, and the rest is packed closer. */
  @media (width < 22.5em) or (height < 45em) {
    main { gap: 0.25rem; padding-block: 0.25rem; }
    h1, .hint { display: none; }
    header, aside, .middle > .trial-bar { gap: 0.15rem 0.25rem; padding: 0.3rem 0.4rem; }

    .openers { flex-wrap: nowrap; margin: 0; }
    .openers button, .dish button { height: auto; padding: 0.2rem 0.35rem; line-height: 1.15; white-space: normal; }
    .openers button { flex: auto; }

    .trial-bar .shown { min-width: 4rem; font-size: 1rem; }
    .trial-bar button { padding-inline: 0.35rem; font-size: 0.8rem; }
    .trial-bar .swap { min-width: 6.4rem; }

    /* The legend comes first, so that it's the last to be scrolled out of sight. */
    .census, .in-trial .census { grid-template: "key news" 0 "legend news" max-content "legend ages" max-content / 8.25rem minmax(0, 1fr); gap: 0 0.6rem; }
    .in-trial .census { grid-template-rows: 0.9rem max-content max-content; }
    .news { min-height: 3lh; font-size: 0.85rem; line-height: 1.2; }
    .legend-key { margin: 0; line-height: 1.2; }
    .legend { align-self: start; line-height: 1.25; }
    .ages { display: block; }
    .ages .axis { font-size: 0.7rem; }
    .bars { height: 2.2rem; }

    .toolbox { gap: 0.25rem; }
    .toolbox button { padding: 0.2rem 0; font-size: 0.75rem; }
    .playback { grid-column: span 2; justify-content: space-around; }
    .playback button { height: 2.25rem; min-height: 0; }

    .dish { grid-template: "bowl button" "count count" / auto 4.25rem; gap: 0.15rem 0.4rem; }
    .dish button svg { display: none; }
    #dish { width: 2.75rem; }

    .portrait { gap: 0.15rem; padding-top: 0; }
  }
}

/* ---------- 5. High contrast ---------- */

/* A high-contrast theme colors the text and the panels. Whatever is read by its color keeps that,
   and brings its own dark ground, since the ants' colors are too pale for a light one. */
@media (forced-colors: active) {
  :root { --glass: Canvas; }

  .legend li::before, .results li::before, .bars, .timeline svg, .meter div, .career, .order > svg, .crosses, #dish {
    forced-color-adjust: none;
  }

  .legend li::before, .results li::before, .bars, .timeline svg, .meter div, .career { box-shadow: 0 0 0 3px var(--ground); }
  .bars, .timeline svg, .order > svg { background: var(--ground); }
  .order > svg { box-shadow: 0 0 0 0.4rem var(--ground); }
  .order .axis { margin-top: 0.45rem; }
  .meter div, .career { background: #3a3633; }
  .bars .job-idle, .timeline .job-idle, .order polyline:is(.twins, .previous) { opacity: 1; }
  .results li::before { margin-right: 3px; }
  .results .twins::before { height: 7px; }
  .flags svg, .acts svg { color: CanvasText; }

  :is(.toolbox, .playback) [aria-pressed="true"] { forced-color-adjust: none; color: Canvas; background: CanvasText; outline-color: Highlight; }
}
