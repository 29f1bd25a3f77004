@import "stet/look";
@palette { color: #4a90e0; gray: cool }

:root {
  --font-heading: "Iowan Old Style", "Palatino Linotype", Palatino, Georgia, serif;
  --slate: #0d111b;
  --gold: #f2c45a;
}

html, body { margin: 0; height: 100%; overflow: hidden; background: var(--slate); }
canvas { position: fixed; inset: 0; width: 100%; height: 100%; touch-action: none; cursor: grab; }
canvas.aiming { cursor: pointer; }
.no-gpu { position: fixed; inset: 45% 1rem auto; text-align: center; }
