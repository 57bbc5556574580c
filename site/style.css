@import "stet/look";

/* This is --gold. The palette is worked out as the site is built, so it can't take a variable. */
@palette { color: #ffc94d; gray: cool }

:root {
  --gold: #ffc94d;
  --navy-channels: 18 21 46;
  --navy: rgb(var(--navy-channels));
  --panel-width: 19.5rem;
  --font-heading: "Iowan Old Style", "Palatino Linotype", Palatino, Georgia, serif;
  color-scheme: dark;
}

main.dark {
  --background: var(--navy);
  --card: #1d2143;
  --popover: var(--card);
  --muted: #272c55;
  --border: #353b68;
  --foreground: #fbf1df;
  --muted-foreground: #b4b6d6;
}

body { margin: 0; background: var(--navy) }
main { color: var(--foreground); background: var(--background) }

/* The look's ordinary buttons are gray, so this makes them blue like the rest of the page. It leaves
   out the kinds that have another fill or none, and a table's headings. It lists the screens' parts
   to miss the notice of a failed save, which has its own colors, and :where() keeps that list from
   adding to the rule's weight. */
:where(.title, aside, .stage, .row, .closing, .toasts) button:not(.primary, .ghost, .plain, th *) { background: var(--muted) }

h1, h2, h3, p, dl, dd { margin: 0 }

/* A finger on a button can scroll, but can't be half of a pinch, which would end in a press. */
button { touch-action: pan-x pan-y }

/* The first screen. */
.title { display: grid; grid-template-columns: minmax(0, 1fr) min(27rem, 55vw); min-height: 100dvh }
.title section { display: grid; align-content: center; gap: 0.7rem; padding: 1.2rem 2.2rem }
.title h1 { color: var(--gold); font-size: clamp(2rem, 6vmin, 2.9rem); line-height: 1.05 }
.poster { position: absolute; width: 100%; height: 100% }
.chooser { display: grid; grid-template-columns: 5.4rem 1fr 1fr; align-items: end; gap: 0.5rem; margin-top: 0.4rem }
.chooser :is(input, button) { align-self: end; width: 100%; height: 2.8rem; font-size: 1.1rem }
.chooser button { padding-inline: 0; font-size: min(1.1rem, 4.4vmin) }
.kept { display: grid; gap: 0.4rem }
.kept button { height: 2.8rem; font-size: 1.1rem }
.chooser input { background: var(--card) }
.refusal { color: #ffa79c; font-size: 0.8rem }

/* The race: the bay fills the window, beside one narrow panel. */
.voyage { display: grid; grid-template: minmax(0, 1fr) / minmax(0, 1fr) var(--panel-width); height: 100dvh }
.stage { position: relative; user-select: none }
.bay { position: absolute; width: 100%; height: 100%; touch-action: none; cursor: crosshair }
.zoom { position: absolute; right: 0.6rem; top: 0.8rem }

.callout {
  position: absolute;
  inset: 0.8rem 0.6rem auto;
  display: flex;
  align-items: center;
  gap: 1rem;
  width: fit-content;
  margin-inline: auto;
  padding: 0.5rem 1rem;
  border-radius: 0.9rem;
  background: rgb(var(--navy-channels) / 0.78);
  font-size: 1.05rem;
  pointer-events: none;
  transition: background 0.2s;
}
.zoom + .callout { right: 3.4rem; font-size: 0.9rem }
.callout.urgent { background: #a92f26 }
.callout button { flex: none; pointer-events: auto }

aside { display: flex; flex-direction: column; gap: 0.9rem; padding: 1rem; overflow-y: auto }
aside > header { display: flex; align-items: center; gap: 0.5rem }
aside h1 { font-size: 1.35rem }
aside h2 { font-size: 1.15rem }
#grills, #spells, .yard, .hint { color: var(--muted-foreground); font-size: 0.8rem }
[role="timer"] { margin-left: auto; font-size: 1.5rem; font-variant-numeric: tabular-nums }

.helm {
  display: grid;
  grid-template-columns: 3fr 2fr;
  align-items: center;
  gap: 0.6rem;
  padding: 0.8rem;
  border-radius: 0.8rem;
  background: var(--card);
}
.instruments { grid-column: 1 / -1; display: grid; grid-template-columns: repeat(4, 1fr); gap: 0 }
.instruments dt { color: var(--muted-foreground); font-size: 0.75rem; font-weight: 400 }
.instruments dd { font-size: 1rem; font-weight: 600; font-variant-numeric: tabular-nums }
.yard, #spells { margin-top: -0.3rem; text-align: center }
#spells { color: var(--foreground) }
.helm .rowing { box-shadow: inset 0 0 0 2px var(--gold); color: var(--gold) }

/* The slider's own track is hidden, so that the one with the green band shows through. */
.trim { grid-column: 1 / -1; position: relative }
.trim-track { position: absolute; inset: 0.6rem 5px auto; height: 0.8rem; border-radius: 1rem; background: var(--background) }
.trim-band { position: absolute; inset-block: 0; border-radius: 1rem; background: #3ecf8e }
.trim input { position: relative; display: block; width: 100%; height: 2rem; margin: 0; appearance: none; background: none; opacity: 1; touch-action: none }
.trim input::-webkit-slider-runnable-track { height: 1.7rem; background: none }
.trim input::-moz-range-track { background: none }
.trim input::-webkit-slider-thumb { appearance: none; width: 10px; height: 1.7rem; margin: 0; border: 0; border-radius: 5px; background: var(--foreground) }
.trim input::-moz-range-thumb { width: 10px; height: 1.7rem; border: 0; border-radius: 5px; background: var(--foreground) }
.trim-ends { display: flex; justify-content: space-between; color: var(--muted-foreground); font-size: 0.75rem }

.board ul { display: grid; gap: 0.6rem; margin: 0.7rem 0 0; padding: 0; list-style: none }
.board li { margin: 0 }
.board li > p { display: flex; align-items: center; gap: 0.3rem; margin-bottom: 0.2rem }
.board .name { display: flex; align-items: baseline; gap: 0 0.3rem; margin-right: auto }
.board i { color: var(--muted-foreground); font-size: 0.8rem }
.lacking .order { background: none; color: var(--muted-foreground) }
.orders { display: grid; grid-auto-flow: column; grid-auto-columns: minmax(0, 1fr); gap: 0.25rem }
.order {
  display: flex;
  flex-wrap: wrap;
  align-items: baseline;
  justify-content: space-between;
  gap: 0 0.3rem;
  padding: 0.25rem 0.35rem;
  overflow: hidden;
  border: 1px solid var(--border);
  border-radius: 0.4rem;
  background: var(--card);
  font-size: 0.9rem;
  white-space: nowrap;
}
.order small, .order s { color: var(--muted-foreground) }
.order small { font-size: 0.72rem }
.dot { display: inline-block; width: 0.65rem; height: 0.65rem; border-radius: 50% }
.tally { flex: none; width: 1rem; height: 1rem; color: var(--navy); font-size: 0.75rem; font-weight: 700; line-height: 1rem; text-align: center }
.toasts { --toasts-inset: auto auto 1rem 1rem }

/* The lessons, on the first screen and in a pause. */
.lessons { display: grid; gap: 0.8rem; margin: 1rem 0; padding: 0; list-style: none }
.lessons li { display: flex; gap: 0.7rem; margin: 0 }
.lessons svg { flex: none; width: 1.3rem; height: 1.3rem; margin-top: 0.1rem }
.lessons svg, .lessons b { color: var(--gold) }

/* The pause. Only its lessons scroll, so that the heading and the buttons are always in view.
   Scrolling goes by whole pixels, and could cut off a fraction of the last line but for the padding.
   Where there's no strip of news to keep clear of, it has the browser's own limit on its height. */
.pause { display: flex; flex-direction: column; max-height: var(--height-clear-of-news, revert) }
.pause .lessons { padding-bottom: 1px; overflow-y: auto }
.pause-heading { display: flex; align-items: baseline; justify-content: space-between; margin: 0; font-size: 0.8rem }

@media (max-height: 42rem) {
  .pause { padding: 0.8rem }
  .pause .lessons { gap: 0.4rem; margin: 0.6rem 0; font-size: 0.8rem; line-height: 1.3 }
}

/* Loading. The cost, any refusal and the way out stay in view while the orders scroll. */
.quay { grid-template-columns: minmax(0, 1fr) min(26rem, max(var(--panel-width), 45vw)) }
.quay aside { gap: 0.6rem; padding-bottom: 0 }
.quay .bay { touch-action: auto; cursor: default }
.quay h1 { outline: none }
.quay .board ul { gap: 0.4rem; margin-top: 0.3rem }
.quay .name { flex-direction: column; line-height: 1.15 }
.quay footer { position: sticky; bottom: 0; display: grid; grid-template-columns: 1fr auto; align-items: center; gap: 0.1rem 0.6rem; margin-top: auto; padding: 0.4rem 0 0.6rem; border-top: 1px solid var(--border); background: var(--background); box-shadow: -2px 0 var(--background) }
.quay .instruments { display: flex; justify-content: space-between }
.remark { grid-column: 1 / -1; font-size: 0.8rem }
.purses, .loads { display: grid; gap: 0.15rem; margin: 0; padding: 0.3rem 0.6rem; border-radius: 0.6rem; background: var(--card); font-size: 0.875rem; list-style: none }
.purses { grid-template-columns: repeat(4, 1fr) }
.purses li { display: grid; margin: 0; line-height: 1.25 }
.loads li { display: grid; grid-template-columns: 4.2rem 1fr; align-items: baseline; margin: 0 }
.loads i { color: var(--muted-foreground); font-size: 0.8rem; line-height: 1.2 }
.stepper { display: flex; align-items: center; margin-left: 0.3rem }
.stepper output { width: 1.5rem; font-weight: 600; text-align: center }
.stepper button { scroll-margin-bottom: 9rem }
.lacking .stepper { opacity: 0.5 }

/* The closing chart. */
.closing {
  display: grid;
  grid-template-columns: 20rem minmax(0, max(42rem, (100dvh - 21rem) * 1.9));
  place-content: center;
  gap: 0.8rem 2.5rem;
  min-height: 100dvh;
  padding: 1rem 1.5rem;
}
.verdict { grid-row: span 2; display: grid; align-content: center; gap: 0.6rem }
.verdict h1, .week-end h1 { color: var(--gold); font-size: 2.3rem; outline: none }
.verdict .row { margin-top: 0.6rem }
.receipt { margin: 0.6rem 0 0; padding: 0; list-style: none }
.receipt li { display: flex; justify-content: space-between; margin: 0; padding: 0.55rem 0; border-top: 1px solid var(--border) }
.receipt i { color: var(--muted-foreground) }
.receipt .total { color: var(--gold); font-size: 1.35rem }
#chart { display: block; width: 100%; height: auto; border-radius: 0.5rem }
.timeline { display: grid; grid-template-columns: 6.2rem 1fr auto; align-items: center; gap: 0.8rem; margin: 0.6rem 0 0.3rem; font-variant-numeric: tabular-nums }
.timeline input { width: 100% }
.standings, .standings tr { --row-background: var(--navy); background: var(--navy) }

/* The boats start in the chart's bottom corners, so its buttons go over the land. */
.chart .zoomable-buttons { inset: 0.4rem 0.4rem auto auto }

/* The week's table. */
.week-end { display: grid; grid-template-columns: minmax(0, 60rem); place-content: center; gap: 0.8rem; min-height: 100dvh; padding: 1rem }

/* The blocks from here on override the rules above, so they have to come after them. Among
   themselves, their order matters only where a comment says so. */

/* Narrow windows. */
@media (max-width: 58rem) {
  .closing { grid-template-columns: minmax(0, 1fr); gap: 1.2rem; padding: 1rem }

  /* Eight columns won't fit, so each boat has its place and purse on one line, and its evenings on the next. */
  .week-end { gap: 0.5rem; padding: 0.5rem 0.75rem }
  .week-end h1 { font-size: clamp(1.4rem, 6vmin, 2.3rem) }
  .week-end :is(table, thead, tbody) { display: block; width: 100%; min-width: 0 }
  .week-end tr { display: grid; grid-template-columns: repeat(5, minmax(0, 1fr)); padding: 0.25rem 0; border-bottom: 1px solid var(--border) }
  .week-end tr > * { position: static; width: auto; min-width: 0; height: auto; padding: 0; border: 0; box-shadow: none; font-size: 0.75rem; white-space: normal }
  .week-end tr > :nth-child(1) { grid-area: 1 / 1 / auto / 3 }
  .week-end tr > :nth-child(2) { grid-area: 1 / 3 }
  .week-end tr > :last-child { grid-area: 1 / 4 / auto / 6 }
  .week-end tr > :is(:nth-child(-n + 2), :last-child) { font-size: 1rem; font-weight: 600 }
}

/* Phones, either way up. The helm closes up, and the news goes in a strip beneath it, off the bay. */
@media (max-aspect-ratio: 1), (max-height: 37.5rem) {
  :root {
    /* The strip has a line for each of the three rivals. */
    --news-line: 1rem;
    --news-height: calc(3 * var(--news-line));

    /* This is room for the heading and the helm, as the rules below size them. It doesn't set their
       height, so it has to be raised if they grow. */
    --helm-height: 13rem;

    /* A pause is centered, so it gives up as much at the top as at the bottom. The strip may lie over
       0.75rem of it, since that's less than its padding. */
    --height-clear-of-news: calc(100% - 2 * (var(--news-height) - 0.75rem));
  }

  aside { gap: 0.35rem; padding: 0.35rem 0.8rem }
  aside h1 { font-size: 1rem; white-space: nowrap }
  [role="timer"] { font-size: 1.25rem }
  .title section { padding: 1.2rem }
  .helm { grid-template-columns: 5fr 3fr 6.2rem; gap: 0 0.4rem; padding: 0.45rem 0.8rem }
  .helm .trim { margin-block: 0.3rem }
  .helm button { grid-row: span 2; padding-inline: 0; white-space: nowrap }
  .helm button svg { display: none }
  .yard, #spells { margin: 0; line-height: 1rem; text-align: right }
  .toasts { --toasts-inset: auto 0 0 auto; gap: 0; width: var(--panel-width); max-width: none; padding: 0 }
  .toasts > * { gap: 0 }
  .toast {
    width: 100%;
    min-height: 0;
    margin: 0;
    padding: 0 0.8rem;
    border: 0;
    border-radius: 0;
    background: #ffe2a0;
    box-shadow: none;
    color: var(--navy);
    font-size: 0.8rem;
    line-height: var(--news-line);
    pointer-events: none;
  }
  .toast button { display: none }
}

/* Upright windows, where the panel goes under the picture. These get the block above too, and this
   one has to follow it to widen the strip. */
@media (max-aspect-ratio: 1) {
  .title { grid-template: 46dvh auto / minmax(0, 1fr) }

  /* The bay takes all of the window that the helm and the news don't need, unless that's too little to sail in. */
  .voyage {
    --least-bay-height: 16rem;
    grid-template: minmax(var(--least-bay-height), calc(100dvh - var(--helm-height) - var(--news-height))) auto / minmax(0, 1fr);
    height: auto;
  }

  .quay { grid-template-rows: min(67vw, 40dvh) auto }
  .quay aside { overflow: visible }
  .callout { font-size: 0.9rem }
  .toasts { width: 100% }
}

/* High-contrast mode replaces backgrounds and drops shadows, so what they alone show is drawn again.
   The green is one that stands out from both black and white. */
@media (forced-colors: active) {
  .dot, .trim-track, .trim input { forced-color-adjust: none }
  .dot { box-shadow: 0 0 0 1px CanvasText }
  .trim-track { background: Canvas; box-shadow: inset 0 0 0 2px CanvasText }
  .trim-band { inset-block: 2px; background: #16885a }
  .trim input { outline-color: Highlight }
  .trim input::-webkit-slider-thumb { background: CanvasText; box-shadow: 0 0 0 2px Canvas }
  .trim input::-moz-range-thumb { background: CanvasText; box-shadow: 0 0 0 2px Canvas }
  .helm .rowing { border: 3px solid Highlight }
  .helm .rowing svg, .lessons svg { color: inherit }
  .voyage button[aria-pressed="true"] { background: Highlight }
}
