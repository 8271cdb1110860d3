@import "stet/look";

@palette { color: #ffb23f }

:root {
  --night: #191433;
  --cream: #fdf0d5;
  --dim: #b9aedb;
  --amber: #ffb23f;
  --tuned: #5fe3c0;
  --flat: #8fb4ff;
  --hurt: #ff5c7a;
  --insert: linear-gradient(var(--amber) 10px, #ff6b57 0 20px, #2fb5a8 0 30px, transparent 0) local, var(--cream);
  --radius: 10px;
  --font-heading: Georgia, "Times New Roman", serif;

  /* A rem that grows with large text only as far as the window can spare. The pause card and the
     top panel's buttons go by this, or they'd cover the gauges and squeeze out the picture. At
     4.6vw the card, which is 20 of these wide, takes 92% of the window's width. 2.6vh keeps it at
     16px in a window up to 615px high, which has no height to spare, and allows 24px from 924px. */
  --snug-rem: min(1rem, max(16px, min(4.6vw, 2.6vh)));

  /* The look's height for a button, but no more than a fingertip's 44px in those rems. */
  --snug-button: min(var(--control-height), 2.75 * var(--snug-rem));
}

body { margin: 0; background: var(--night); }

/* The picture has a row to itself, so that no panel can lie over what the camera keeps in sight. */
main {
  position: fixed;
  inset: 0;
  display: grid;
  grid-template:
    [header] minmax(14%, auto)
    [picture] minmax(0, 1fr)
    [advice] auto
    [footer] minmax(14%, auto)
    / 100%;
  overflow: hidden;
  color: var(--cream);
  -webkit-user-select: none;
  user-select: none;
  -webkit-tap-highlight-color: transparent;
}

.room, .hud { grid-area: 1 / 1 / -1 / -1; display: grid; grid-template: subgrid / 100%; }
.room { touch-action: none; cursor: pointer; }

.panel { background: #120e26f0; border: 1px solid #ffffff1a; border-radius: 16px; }

.pitch-in_tune { --pitch: var(--tuned); }
.pitch-flat { --pitch: var(--flat); }
.pitch-sharp { --pitch: var(--amber); }
.pitch-stopped, .pitch-rewinding { --pitch: var(--dim); }

/* Every card looks like a cassette's paper insert. Its size and place are `.beside`'s, below, or
   pause.css's. */
.insert { display: grid; overflow-y: auto; border-radius: 10px; color: #2a2140; background: var(--insert); }

.insert :is(h1, h2, h3, p) { margin: 0; }
.insert h2 { font: italic 800 1.9em / 1.1 var(--font-heading); }
.insert kbd { color: inherit; border-color: #2a214066; font-weight: 700; }
.insert button { color: inherit; background: #2a21401a; font-weight: 700; }
.insert button:hover { background: #2a214030; }
.insert button.primary { padding-inline: 1.6em; color: var(--cream); background: #2a2140; }

/* An insert that's `beside` the room takes one side of the window, and the room moves over. */
.beside {
  position: absolute;
  top: 50%;
  left: max(12px, 50% - 580px);
  translate: 0 -50%;
  width: min(470px, 56%);
  max-height: calc(100% - 24px);
  gap: 16px;
  padding: 52px 28px 0;
  box-shadow: 0 20px 60px #0009;
}

/* Its buttons stay in sight, and the rest scrolls behind them. Whatever has the focus is scrolled clear
   of them, unless it's one of them. */
.beside:not(:has(> footer:focus-within)) { scroll-padding-bottom: 6em; }
.beside > footer { position: sticky; bottom: 0; gap: 4px var(--button-gap, 14px); margin-top: -10px; padding-block: 10px 26px; background: var(--cream); }

/* The room slides aside, but comes back at once, since a game needs it in place from its first frame. */
main:has(.beside) .stage { translate: min(280px, 29vw) 0; transition: translate 0.8s; }

@media (orientation: portrait) {
  .beside { inset: auto 10px 10px; translate: none; width: auto; max-width: 520px; max-height: 72%; margin-inline: auto; }
  main:has(.beside) .stage { translate: 0 -26dvh; }
}

@media (max-width: 700px), (max-height: 520px) {
  .beside { gap: 10px; padding: 42px 16px 0; font-size: 0.875rem; }
  .beside > footer { margin: 0 -16px; padding: 8px 16px; box-shadow: 0 -4px 8px #2a214026; --button-gap: 6px; }
  .insert.beside > footer > button, .insert.beside > footer > div > button { padding-inline: 0.75em; }
}

@media (prefers-reduced-motion: reduce) { main:has(.beside) .stage { transition: none; } }
