/* play/camera.stet keeps the floor clear of the panel, so it has these sizes too. */
aside {
  position: fixed;
  inset: 0 auto 0 0;
  width: 290px;
  padding: 24px;
  display: flex;
  flex-direction: column;
  gap: 24px;
  overflow-y: auto;
  background: rgb(10 13 22 / 0.88);
  border-right: 1px solid rgb(255 255 255 / 0.07);
}

h1 { margin: 0 0 20px; font-size: 1.75rem; font-weight: 400; line-height: 1.1; color: #f6efe0; }
h2 { margin: 0 0 6px; font-size: 1.15rem; font-weight: 400; color: #f6efe0; }
p { margin: 0; }
p, dt, label span { color: #a3aec4; }
.notice { margin-top: 6px; color: var(--gold); }
.verdict { margin-top: 6px; color: #f6efe0; }

/* The window alone sets the report's height, so no control moves. Words that don't fit scroll. */
.report { flex: 1 0 8rem; min-height: 0; max-height: 14rem; display: flex; flex-direction: column; }
.words { flex: 1; overflow-y: auto; }

/* Each of these has its own column, which stays empty while it's away. */
.answers { display: grid; grid-template-columns: minmax(0, 11rem) auto; gap: 8px; margin-top: 6px; }
.answers .done { grid-column: 2; justify-self: end; }

dl { display: grid; grid-template-columns: repeat(6, 1fr); gap: 14px 12px; margin: 0; }
dl div { display: block; grid-column: span 2; }
dt, label span { font-size: 0.75rem; font-weight: 400; white-space: nowrap; }
dd { margin: 0; font-size: 1.1rem; font-variant-numeric: tabular-nums; }

/* The line under a count shows how much of that stock is left. */
dl .crate {
  grid-column: span 3;
  padding-bottom: 6px;
  background-image: linear-gradient(var(--light), var(--light)), linear-gradient(#273049, #273049);
  background-position: bottom left;
  background-repeat: no-repeat;
}

.gold { color: var(--gold); }
.thick { --light: #50d8ff; }
.thin { --light: #ff70cb; }

footer { display: grid; grid-template-columns: 1fr 1fr; gap: 8px; margin-top: auto; }
footer button { justify-content: start; padding-inline: 8px 0; white-space: nowrap; }
footer button[aria-pressed="true"] { background: #f6efe0; color: var(--slate); }
footer label { gap: 2px; min-width: 0; }
footer .stop { align-items: center; gap: 8px; font-size: 0.8rem; line-height: 1.15; }
footer button, footer select { min-width: 0; font-size: 0.8rem; }

/* This spares a laptop's window from scrolling. */
@media (height < 760px) {
  aside { padding-block: 12px; gap: 12px; }
  h1 { margin-bottom: 8px; font-size: 1.35rem; }
  p { font-size: 0.875rem; }
  dl { row-gap: 4px; }
}

/* A phone, either way up. */
@media (width < 640px), (height < 480px) {
  aside { padding: 0; gap: 0; }
  aside > * { padding: 10px 14px; }
  h1 { margin-bottom: 4px; font-size: 1.2rem; }
  h2 { margin: 0; font-size: 1rem; }
  p, dd { font-size: 0.85rem; line-height: 1.35; }
  dl { display: flex; justify-content: space-between; gap: 8px; }
  .report { flex-basis: 9.25rem; padding-block: 4px 0; }
  .verdict, .notice { margin-top: 2px; }
  footer { grid-template-columns: repeat(14, 1fr); gap: 8px 6px; }
  footer button { grid-column: span 2; justify-content: center; padding: 0; }
  footer label { grid-column: span 5; }
  footer .stop { grid-area: 1 / 1 / auto / -1; justify-self: start; min-height: 24px; }
  footer span { position: absolute; clip-path: inset(50%); }
}

/* Upright, the panel has 90 pixels above the floor and 280 below, whatever it says. */
@media (width < 640px) and (orientation: portrait) {
  aside { inset: 0; width: auto; border: 0; background: none; pointer-events: none; }
  aside > * { background: rgb(10 13 22 / 0.88); pointer-events: auto; }
  header { flex: 0 0 90px; margin-bottom: max(100dvh - 90px - 280px, 0px); overflow-y: auto; }
  .report { flex-basis: 5rem; padding-top: 8px; }
}

/* This fits a small phone sideways, with a trace's findings. */
@media (height < 380px) {
  aside > * { padding-block: 4px 0; }
  .report { flex-basis: 8.25rem; }
  footer { row-gap: 4px; padding-bottom: 4px; }
  footer button, footer select { min-height: 0; height: 36px; padding-block: 0; }
}
