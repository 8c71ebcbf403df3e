@import "stet/look";
@palette { color: #f2b441; gray: cool }

:root { --radius: 10px; --font-heading: "Iowan Old Style", Palatino, Georgia, serif; }
html, body { height: 100%; overflow: hidden; background: #0c1630; }
main { color: #f4f6ff; }

canvas { position: fixed; inset: 0; width: 100%; height: 100%; touch-action: none; cursor: crosshair; }
canvas[data-tool="look"] { cursor: grab; }

.glass {
  border-radius: 14px;
  background: rgb(14 20 44 / 0.74);
  box-shadow: 0 2px 14px rgb(8 12 30 / 0.25), inset 0 0 0 1px rgb(255 255 255 / 0.09);
}

.notice { position: fixed; top: 50%; left: 50%; translate: -50% -50%; padding: 1rem 1.5rem; }

/* Only the buttons take the pointer, so a drag can begin anywhere else. */
.dock {
  position: fixed;
  inset: auto 0.5rem 0.75rem;
  display: grid;
  justify-items: center;
  gap: 0.4rem;
  pointer-events: none;
  user-select: none;
}

.hint { margin: 0; padding: 0.15rem 0.8rem; border-radius: 1rem; font-size: 0.8rem; text-align: center; background: rgb(14 20 44 / 0.6); }
.toolbar { display: flex; flex-wrap: wrap; justify-content: center; align-items: center; gap: 0.35rem; padding: 0.35rem; pointer-events: auto; }
.toolbar .segmented { background: rgb(255 255 255 / 0.07); }
.toolbar button { color: inherit; }
.toolbar button[aria-pressed="true"] { color: #1a1405; background: #f2c260; }

.wind-arrow {
  position: fixed;
  inset: 0;
  width: 100%;
  height: 100%;
  fill: none;
  stroke: white;
  stroke-width: 4;
  stroke-linecap: round;
  stroke-linejoin: round;
  filter: drop-shadow(0 1px 3px rgb(14 20 44 / 0.9));
  pointer-events: none;
}
