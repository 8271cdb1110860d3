@import "stet/look";

@palette { color: #ffb23f }

:root {
  --night: #191433;
  --cream: #fdf0d5;
  --dim: #b9aedb;
  --amber: #ffb23f;
  --tuned: #5fe3c0;
  --flat: #8fb4ff;
  --hurt: #ff5c7a;
  --insert: linear-gradient(var(--amber) 10px, #ff6b57 0 20px, #2fb5a8 0 30px, transparent 0) local, var(--cream);
  --radius: 10px;

  /* A rem that grows with large text only as far as the window can spare. The pause card and the
     buttons above it go by this, or they'd cover the gauges and squeeze out the picture. */
  --snug-rem: min(1rem, max(16px, min(4.6vw, 2.6vh)));
  --font-heading: Georgia, "Times New Roman", serif;
}

body { margin: 0; background: var(--night); }

/* The picture has a row to itself, so that no panel can lie over what the camera keeps in sight. */
main {
  position: fixed;
  inset: 0;
  display: grid;
  grid-template:
    [header] minmax(14%, auto)
    [picture] minmax(0, 1fr)
    [advice] auto
    [footer] minmax(14%, auto)
    / 100%;
  overflow: hidden;
  color: var(--cream);
  -webkit-user-select: none;
  user-select: none;
  -webkit-tap-highlight-color: transparent;
}

.room, .hud { grid-area: 1 / 1 / -1 / -1; display: grid; grid-template: subgrid / 100%; }
.room { touch-action: none; cursor: pointer; }

.panel { background: #120e26f0; border: 1px solid #ffffff1a; border-radius: 16px; }

.pitch-in_tune { --pitch: var(--tuned); }
.pitch-flat { --pitch: var(--flat); }
.pitch-sharp { --pitch: var(--amber); }
.pitch-stopped, .pitch-rewinding { --pitch: var(--dim); }

/* A cassette's paper insert. */
.insert {
  position: absolute;
  display: grid;
  gap: 16px;
  max-height: calc(100% - 24px);
  overflow-y: auto;
  padding: 52px 28px 26px;
  border-radius: 10px;
  color: #2a2140;
  background: var(--insert);
  box-shadow: 0 20px 60px #0009;
}

.insert :is(h1, h2, h3, p) { margin: 0; }
.insert h2 { font: italic 800 1.9em / 1.1 var(--font-heading); }
.insert kbd { color: inherit; border-color: #2a214066; font-weight: 700; }
.insert button { color: inherit; background: #2a21401a; font-weight: 700; }
.insert button:hover { background: #2a214030; }
.insert button.primary { padding-inline: 1.6em; color: var(--cream); background: #2a2140; }

/* An insert that's `beside` the room takes one side of the window, and the room moves over. */
.beside { top: 50%; left: max(12px, 50% - 580px); translate: 0 -50%; width: min(470px, 56%); }

/* Its buttons stay in sight, and the rest scrolls behind them. Whatever has the focus is scrolled clear
   of them, unless it's one of them. */
.insert.beside { padding-bottom: 0; }
.beside:not(:has(> footer:focus-within)) { scroll-padding-bottom: 6em; }
.beside > footer { position: sticky; bottom: 0; gap: 4px var(--button-gap, 14px); margin-top: -10px; padding-block: 10px 26px; background: var(--cream); }

/* The room slides aside, but comes back at once, since a game needs it in place from its first frame. */
main:has(.beside) .stage { translate: min(280px, 29vw) 0; transition: translate 0.8s; }

@media (orientation: portrait) {
  .beside { inset: auto 10px 10px; translate: none; width: auto; max-width: 520px; max-height: 72%; margin-inline: auto; }
  main:has(.beside) .stage { translate: 0 -26dvh; }
}

@media (max-width: 700px), (max-height: 520px) {
  .insert { gap: 10px; padding: 42px 16px 14px; font-size: 0.875rem; }
  .beside > footer { margin: 0 -16px; padding: 8px 16px; box-shadow: 0 -4px 8px #2a214026; --button-gap: 6px; }
  .insert.beside > footer > button, .insert.beside > footer > div > button { padding-inline: 0.75em; }
}

/* The pause card takes the coach's row in a tall window. In a wide one it's beside the picture, which
   stays in the middle if there's room. */
main { --pause-width: max(320px, 20 * var(--snug-rem)); }
.insert.pause { position: relative; width: min(var(--pause-width), 100% - 24px); max-height: none; box-shadow: none; }

@media (orientation: portrait) {
  .pause { grid-area: advice / 1; place-self: end center; margin-block: 6px; }
  main:has(.pause) #advice { visibility: hidden; }
}

@media (orientation: landscape) {
  .pause { grid-area: picture / 1; place-self: center end; margin-right: max(12px, 50% - 50vh - 240px); }
  main:has(.pause) .stage { --aside: calc(var(--pause-width) + 20px); padding-inline: clamp(0px, 100vw - 70vh - var(--aside), var(--aside)) var(--aside); }
}

@media (prefers-reduced-motion: reduce) { main:has(.beside) .stage { transition: none; } }
