@import "stet/look";
@palette { color: #4a90e0; gray: cool }

:root {
  --font-heading: "Iowan Old Style", "Palatino Linotype", Palatino, Georgia, serif;
  --slate: #0d111b;
  --gold: #f2c45a;
}

html, body { margin: 0; height: 100%; overflow: hidden; background: var(--slate); }
canvas { position: fixed; inset: 0; width: 100%; height: 100%; touch-action: none; cursor: grab; }
canvas.aiming { cursor: pointer; }
canvas:focus-visible { outline-offset: -3px; }
.no-gpu { position: fixed; inset: 45% 1rem auto; text-align: center; }

/* This shows only while the picture is being used by its keys. */
.crosshair {
  display: none;
  position: fixed;
  translate: -50% -50%;
  width: 22px;
  height: 22px;
  background:
    linear-gradient(white, white) center / 100% 2px no-repeat,
    linear-gradient(white, white) center / 2px 100% no-repeat;
  filter: drop-shadow(0 0 1px black) drop-shadow(0 0 1px black);
  pointer-events: none;
}

canvas:focus-visible + .crosshair { display: block; }

.pin {
  position: fixed;
  translate: 0 -100%;
  padding: 0 7px;
  border: 2px solid var(--slate);
  border-radius: 12px 12px 12px 0;
  background: var(--gold);
  color: var(--slate);
  font-size: 0.8rem;
  font-weight: 700;
  pointer-events: none;
}

/* The seed's pin hangs the other way, so that it doesn't cover the first choice's. */
.pin.seed { translate: -100% 0; border-radius: 12px 0 12px 12px; }

.pin.fatal { padding: 1px 9px; border-color: white; background: #c4162c; color: white; font-size: 1rem; }

dialog p { color: inherit; }
