@import "stet/look";
@palette { color: #4a90e0; gray: cool }

:root {
  --font-heading: "Iowan Old Style", "Palatino Linotype", Palatino, Georgia, serif;
  --slate: #0d111b;
  --gold: #f2c45a;
  --red: #c4162c;
}

html, body { margin: 0; height: 100%; overflow: hidden; background: var(--slate); }
canvas { position: fixed; inset: 0; width: 100%; height: 100%; touch-action: none; cursor: grab; }
canvas.aiming { cursor: pointer; }
canvas:focus-visible { outline-offset: -3px; }
.no-gpu { position: fixed; inset: 45% 1rem auto; text-align: center; }

/* This shows only while the picture is being used by its keys. */
.crosshair {
  display: none;
  position: fixed;
  translate: -50% -50%;
  width: 22px;
  height: 22px;
  background:
    linear-gradient(white, white) center / 100% 2px no-repeat,
    linear-gradient(white, white) center / 2px 100% no-repeat;
  filter: drop-shadow(0 0 1px black) drop-shadow(0 0 1px black);
  pointer-events: none;
}

canvas:focus-visible + .crosshair { display: block; }

/* play/pins.stet gives each pin its place and its size. */
.pin {
  position: fixed;
  display: grid;
  place-content: center;
  box-sizing: border-box;
  border: 2px solid var(--slate);
  border-radius: 12px 12px 12px 0;
  background: var(--gold);
  color: var(--slate);
  font-size: 13px;
  font-weight: 700;
  pointer-events: none;
}

.pin.seed { border-radius: 12px 0 12px 12px; }
.pin.moved { border-radius: 12px; }
.pin.fatal { border-color: white; background: var(--red); color: white; font-size: 16px; }

/* The lines are white, so that they aren't taken for threads. */
.leaders { position: fixed; inset: 0; width: 100%; height: 100%; pointer-events: none; }
.leaders line { stroke: white; stroke-width: 1.5px; }
.leaders circle { fill: var(--slate); stroke: white; stroke-width: 1.5px; }
.leaders .fatal circle { fill: var(--red); }

dialog p { color: inherit; }
dialog textarea { max-height: 40vh; word-break: break-all; }
