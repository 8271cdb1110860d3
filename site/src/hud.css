/* Presses go through to the room, except on a button or a pad. */
.hud { position: relative; justify-items: center; pointer-events: none; --space: 12px; }

nav, .pad { pointer-events: auto; }
header, footer { width: min(100% - 2 * var(--space), 900px); margin-block: var(--space); }
header { grid-row: header; align-self: start; margin-bottom: 0; }
footer { grid-row: footer; align-self: end; }

header { display: grid; grid-template-columns: 1fr auto auto; align-items: center; gap: 0 16px; padding: 4px 12px 6px; }
h1 { margin: 0; font: italic 700 1.2rem var(--font-heading); white-space: nowrap; overflow: hidden; text-overflow: ellipsis; }
nav { display: flex; align-items: center; }
nav :global(button) { width: var(--snug-button); min-height: var(--snug-button); }
.song, .route { grid-column: 1 / -1; }
.route { margin-top: 5px; }

#progress { display: flex; gap: 16px; margin: 0; font-weight: 600; font-variant-numeric: tabular-nums; }
.in-tune { color: var(--tuned); }
.creases { color: var(--hurt); }

/* Its row is as tall as its longest line, so that the picture keeps still as the lines change. */
#advice {
  grid-row: advice;
  display: grid;
  align-content: end;
  min-height: calc(var(--lines, 1) * 1.25em + 0.7em + 2px);
  margin: 0 var(--space);
  text-align: center;
  font-size: 1.15em;
  font-weight: 600;
  line-height: 1.25;
}

#advice span { padding: 0.35em 1.1em; }

footer { display: grid; grid-template-columns: 140px minmax(0, 1fr) 140px; gap: var(--space); }

/* gauges.css sizes its text in cqw, which are hundredths of this box's width. */
.middle { container-type: inline-size; }

.pad {
  display: grid;
  place-content: center;
  gap: 2px;
  text-align: center;
  border: 2px solid var(--color);
  border-radius: 16px;
  background: #120e26f0;
  color: var(--color);
  cursor: pointer;
  touch-action: none;
}

#brake { --color: var(--tuned); }
#throw { --color: var(--amber); }
.pad b { font-size: 1.3rem; }
.pad small, .pad kbd { color: inherit; }
.pad.held { background: var(--color); color: var(--night); }

/* Some phones say that they can hover, so this goes by the pointer too. */
@media (hover: none), (pointer: coarse) { .pad small { display: none; } }

@media (max-width: 700px) {
  header { grid-template-columns: 1fr auto; }
  #progress { grid-area: 4 / 1 / auto / -1; justify-content: space-between; margin-top: 2px; }
  footer { grid-template-columns: 1fr 1fr; font-size: 0.8rem; }
  .middle { grid-area: 1 / 1 / auto / -1; }
  .pad { min-height: 84px; }
  #advice { font-size: 0.95em; }
}

@media (max-width: 460px) { #advice { --lines: 2; } }

@media (max-height: 700px) {
  .hud { --space: 6px; --strip-height: 18px; }
  header { padding: 0 10px 2px; }
  .route { margin-top: 2px; }
  #progress { margin-top: 0; }
  #advice { font-size: 0.9rem; }
  .pad { min-height: 60px; }
}

@media (max-height: 520px) {
  .hud { font-size: 0.78rem; --space: 4px; --strip-height: 14px; }
  header { grid-template-columns: auto 1fr auto auto; padding: 0 10px; }
  h1 { font-size: 0.9rem; }
  .song { grid-area: 1 / 2; }
  .route { margin-block: -6px 2px; }
  #progress { grid-area: 1 / 3; margin: 0; }
  footer { grid-template-columns: 104px minmax(0, 420px) 104px; justify-content: space-between; }
  .middle { grid-area: 1 / 2; }
  .pad { min-height: 0; }
}
