/* All that sizes and places the pause card is here. style.css has its paper and --snug-rem. */
:global(main) { --pause-width: max(320px, 20 * var(--snug-rem)); }

.pause {
  position: relative;
  width: min(var(--pause-width), 100% - 24px);
  font-size: var(--pause-text);
}

.pause :global(button) { min-height: var(--snug-button); }
.pause .row { flex-wrap: nowrap; gap: 14px; }

.pause button.carry-on {
  min-height: min(var(--control-height), 2.25 * var(--snug-rem));
  font-size: min(var(--small), 1em);
  background: var(--amber);
}

/* It has three sizes, and just one of these holds in any window: roomy, narrow or short. */
@media (width > 700px) and (height > 700px) {
  .pause { --pause-text: min(1em, var(--snug-rem)); gap: 16px; padding: 52px 28px 26px; }
}

@media (width <= 700px) and (height > 700px) {
  .pause { --pause-text: calc(0.875 * var(--snug-rem)); gap: 10px; padding: 42px 16px 14px; }
}

@media (height <= 700px) {
  .pause { --pause-text: calc(0.875 * var(--snug-rem)); gap: 4px; padding: 36px 16px 10px; }
  .pause h2 { font-size: 1.3em; }
}

/* In a tall window it takes the coach's row. */
@media (orientation: portrait) {
  .pause { grid-area: advice / 1; place-self: end center; margin-block: 6px; }
  :global(main:has(.pause) #advice) { visibility: hidden; }
}

/* In a wide one it's to the right of the picture, a square that the panels leave about 70vh for. */
@media (orientation: landscape) {
  /* Its right edge is at most 50vh + 240px from the middle, so that in a very wide window it stays
     by the picture, and doesn't go off to the window's edge. */
  .pause { grid-area: picture / 1; place-self: center end; margin-right: max(12px, 50% - 50vh - 240px); }

  /* The picture gives up the card's width on its right. It gives up as much on its left, to stay in
     the middle, as far as that leaves it its 70vh. */
  :global(main:has(.pause) .stage) {
    --aside: calc(var(--pause-width) + 20px);
    padding-left: clamp(0px, 100vw - 70vh - var(--aside), var(--aside));
    padding-right: var(--aside);
  }
}
