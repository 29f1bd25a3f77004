@import "stet/look";
@palette { color: #4a90e0; gray: cool }

:root {
  --font-heading: "Iowan Old Style", "Palatino Linotype", Palatino, Georgia, serif;
  --slate: #0d111b;
  --gold: #f2c45a;
}

html, body { margin: 0; height: 100%; overflow: hidden; background: var(--slate); }
canvas { position: fixed; inset: 0; width: 100%; height: 100%; touch-action: none; cursor: grab; }
canvas.aiming { cursor: pointer; }
.no-gpu { position: fixed; inset: 45% 1rem auto; text-align: center; }

.pin {
  position: fixed;
  translate: 0 -100%;
  padding: 0 7px;
  border: 2px solid var(--slate);
  border-radius: 12px 12px 12px 0;
  background: var(--gold);
  color: var(--slate);
  font-size: 0.8rem;
  font-weight: 700;
  pointer-events: none;
}

/* The seed's pin hangs the other way, so that it doesn't cover the first choice's. */
.pin.seed { translate: -100% 0; border-radius: 12px 0 12px 12px; }

dialog p { color: inherit; }
