@import "stet/look";
@palette { color: #f2b441; gray: cool }

:root { --radius: 10px; --font-heading: "Iowan Old Style", Palatino, Georgia, serif; }
html, body { height: 100%; overflow: hidden; background: #0c1630; }
main { color: #f4f6ff; --below-masthead: 4.5rem; --yours: #f2c260; --left-alone: #8fd0ff; }

/* A finger may scroll, but no pinch may magnify the page, since one on the snow couldn't undo that. */
*, ::backdrop { touch-action: pan-x pan-y; }
canvas { position: fixed; inset: 0; width: 100%; height: 100%; touch-action: none; cursor: crosshair; }
canvas[data-tool="look"] { cursor: grab; }

.glass {
  border-radius: 14px;
  background: rgb(14 20 44 / 0.85);
  box-shadow: 0 2px 14px rgb(8 12 30 / 0.25), inset 0 0 0 1px rgb(255 255 255 / 0.09);
}

.notice { position: fixed; top: 50%; left: 50%; translate: -50% -50%; padding: 1rem 1.5rem; }

.masthead {
  position: fixed;
  inset: 0.75rem 0.75rem auto 1.1rem;
  display: flex;
  justify-content: space-between;
  align-items: start;
  gap: 0.5rem;
  pointer-events: none;
  user-select: none;
}

.masthead h1, .masthead p { margin: 0; }
.masthead h1 { font-size: clamp(1.05rem, 3vw, 1.6rem); font-weight: 500; }
.date { display: flex; flex-wrap: wrap; align-items: baseline; column-gap: 0.6rem; line-height: 1.25; }
/* This has room for two digits, so that the label beside it stays put on day 10. */
.day { min-width: 10.5ch; }
.kind { padding: 0 0.45rem; border-radius: 1rem; font-size: 0.8rem; white-space: nowrap; background: rgb(14 20 44 / 0.78); }
.masthead h1, .day { text-shadow: 0 1px 2px rgb(14 20 44 / 0.8), 0 0 14px rgb(14 20 44 / 0.7); }
.day, .wind, .tally { font-variant-numeric: tabular-nums; }

.wind { display: flex; align-items: center; gap: 0.6rem; min-width: 11.5rem; padding: 0.45rem 0.7rem; font-size: 0.85rem; }
.wind p { display: grid; line-height: 1.25; }
.vane { display: grid; place-items: center; width: 2rem; height: 2rem; border: 1px solid rgb(255 255 255 / 0.3); border-radius: 50%; color: #f2c260; }

.tally, .father, .spring { position: fixed; left: 0.75rem; bottom: 0.75rem; display: block; min-width: 13rem; margin: 0; padding: 0.6rem 0.85rem; font-size: 0.82rem; pointer-events: none; }
:is(.tally, .father, .spring) dl div { display: flex; justify-content: space-between; gap: 1rem; }
:is(.tally, .father, .spring) dt { color: #b9c3e4; font-weight: 400; }
:is(.tally, .father, .spring) :is(dd, h2, p) { margin: 0; }
.father h2, .spring h2 { font-size: 1.1rem; font-weight: 500; }
.tally dl, .spring dl { display: block; margin: 0; }
.father dl { display: block; margin: 0 0 0.5rem; }
.father button { width: 100%; pointer-events: auto; }
.father button, .spring button:not(.primary) { background: rgb(255 255 255 / 0.12); }
.spring { width: min(22.875rem, 100vw - 1.5rem); background: #141c3a; }
.verdict { font-size: 1rem; font-weight: 600; color: var(--yours); }
.spring footer { display: flex; flex-wrap: wrap; gap: 0.4rem; margin-top: 0.5rem; }
.spring button { flex: 1; padding-inline: 0.3rem; font-size: inherit; white-space: nowrap; pointer-events: auto; }
.doing { color: #f2c260; }

.comparison { width: 100%; margin: 0.35rem 0 0; border-top: 1px solid rgb(255 255 255 / 0.18); font-size: inherit; font-variant-numeric: tabular-nums; }
.comparison :is(th, td) { padding: 0 0 0 0.7rem; border: 0; font: inherit; color: inherit; text-align: right; white-space: nowrap; }
.comparison thead th { padding-top: 0.3rem; }
.comparison tbody th { padding: 0; color: #b9c3e4; text-align: left; }
.comparison tr > :nth-child(2) { color: var(--yours); }
.comparison tr > :nth-child(3) { color: var(--left-alone); }

.chart { display: grid; grid-template-columns: auto 1fr; column-gap: 0.4rem; margin: 0.5rem 0 0; font-size: 0.75rem; line-height: 1.3; color: #b9c3e4; }
.chart svg { width: 100%; height: 4.5rem; overflow: visible; border: solid rgb(255 255 255 / 0.3); border-width: 0 0 1px 1px; }
.chart rect { fill: rgb(255 255 255 / 0.16); }
.chart polyline { fill: none; stroke: currentColor; stroke-width: 2; stroke-linejoin: round; vector-effect: non-scaling-stroke; }
.chart polyline.left-alone { stroke-dasharray: 5 3; }
.chart .yours { color: var(--yours); }
.chart .left-alone { color: var(--left-alone); }
.chart .kilograms, .chart .days { display: flex; justify-content: space-between; }
.chart .kilograms { flex-direction: column; text-align: right; }
.chart .days { grid-column: 2; }
.chart figcaption { grid-column: span 2; display: flex; flex-wrap: wrap; justify-content: center; column-gap: 0.9rem; margin: 0; font-size: inherit; color: inherit; }
.chart figcaption span::before { content: ""; display: inline-block; width: 1rem; margin-right: 0.3rem; vertical-align: middle; border-top: 2px solid; }
.chart figcaption .left-alone::before { border-top-style: dashed; }
.chart figcaption .storms::before { border-top: 0.7rem solid rgb(255 255 255 / 0.25); }

.thermometer { position: relative; height: 5px; margin: 0.55rem 0; border-radius: 3px; background: linear-gradient(to right, #2a56e8, #62c8f0 35%, #f4e9c4 50%, #f7a325 75%, #ee3d1c); }
.thermometer span { position: absolute; top: -3px; width: 11px; height: 11px; translate: -50%; border: 2px solid #0e142c; border-radius: 50%; background: white; }


/* Only the buttons take the pointer, so a drag can begin anywhere else. */
.dock {
  position: fixed;
  inset: auto 0.5rem 0.75rem;
  display: grid;
  justify-items: center;
  gap: 0.4rem;
  pointer-events: none;
  user-select: none;
}

.hint { margin: 0; padding: 0.15rem 0.8rem; border-radius: 1rem; font-size: 0.8rem; text-align: center; background: rgb(14 20 44 / 0.78); }
.storm { display: flex; align-items: center; gap: 0.45rem; margin: 0; padding: 0.3rem 0.9rem; border-radius: 1rem; font-weight: 600; color: #1a1405; background: #f2c260; }
.toolbar { display: flex; flex-wrap: wrap; justify-content: center; align-items: center; gap: 0.35rem; padding: 0.35rem; pointer-events: auto; }
.toolbar .segmented { background: rgb(255 255 255 / 0.07); }
.toolbar button { color: inherit; }
.toolbar button[aria-pressed="true"] { color: #1a1405; background: #f2c260; }

.wind-arrow {
  position: fixed;
  inset: 0;
  width: 100%;
  height: 100%;
  fill: none;
  stroke: white;
  stroke-width: 4;
  stroke-linecap: round;
  stroke-linejoin: round;
  filter: drop-shadow(0 1px 3px rgb(14 20 44 / 0.9));
  pointer-events: none;
}

@media (max-width: 1320px) {
  .spring { top: var(--below-masthead); bottom: auto; }
}

@media (max-width: 1100px) {
  .tally, .father { top: var(--below-masthead); bottom: auto; }
}

/* A phone has no room for every kind's label beside the day, so it always has a line of its own. */
@media (max-width: 440px) {
  main { --below-masthead: 5rem; }
  .date { flex-direction: column; }
}

@media (max-width: 370px) {
  main { --below-masthead: 5.75rem; }
}

/* The camera goes to a chick who's just below the middle, so the ending scrolls before it would hide him. */
@media (max-height: 699px) {
  .spring { max-height: calc(54dvh - var(--below-masthead)); padding-bottom: 0; overflow-y: auto; pointer-events: auto; }
  .spring p:has(+ .comparison) { display: none; }
  .chart svg { height: 2.75rem; }
  .spring footer { position: sticky; bottom: 0; margin: 0; padding-block: 0.5rem; background: inherit; }
}

@media (max-height: 699px) and (orientation: landscape) {
  .spring { max-width: calc(50vw - 2.5rem); max-height: calc(100dvh - var(--below-masthead) - 4rem); }
  main:has(.spring) .hint { display: none; }
}

/* On a laptop the ending is beside the chick, so its chart can use the room below. */
@media (min-width: 900px) and (min-height: 540px) {
  .chart svg { height: 7rem; }
}

@media (max-height: 499px) {
  .tally, .father, .spring { min-width: 0; font-size: 0.7rem; }
}

dialog { background: #141c3a; }
dialog h2 { outline: none; }
dialog p { color: #d5dcf5; }

/* On a phone the tools' names are only for screen readers, so that the buttons fit in one row. */
@media (max-width: 560px) {
  .toolbar { gap: 0.1rem; padding: 0.25rem; }
  .toolbar button { width: clamp(1.7rem, (100vw - 3.4rem) / 11, 2rem); min-width: 0; padding: 0; }
  .tool-name { position: absolute; width: 1px; height: 1px; overflow: hidden; clip-path: inset(50%); }
}
