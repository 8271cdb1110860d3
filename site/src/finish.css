section { outline: none; animation: arrive 0.6s ease-out; }
@keyframes arrive { from { opacity: 0; } }

#condition { font-weight: 800; letter-spacing: 0.1em; text-transform: uppercase; color: #c2331f; }
#stock { font-weight: 700; color: inherit; }

dl { display: flex; gap: 8px 32px; margin: 0; }
dl div { display: flex; flex-direction: column-reverse; }
dd { margin: 0; font: 800 2.1em / 1.1 var(--font-sans); }

.playback, .scars { display: grid; gap: 8px; }
#counter { font-variant-numeric: tabular-nums; }

/* The slider can't be seen. It lies over the strip, which shows the place. */
.timeline { position: relative; border-radius: 6px; --strip-height: 64px; }
.timeline input { position: absolute; inset: 0 -8px; width: calc(100% + 16px); max-width: none; height: 100%; margin: 0; opacity: 0; cursor: pointer; }
.timeline:has(:focus-visible) { outline: 2px solid; outline-offset: 2px; }

ul { max-height: 7.5em; overflow-y: auto; margin: 0; padding: 2px; list-style: none; --gap: 6px; }
.scars li button { background: #ffc9d0; font-variant-numeric: tabular-nums; }
.scars li button.sounding { background: var(--hurt); }

@media (max-width: 700px), (max-height: 520px) {
  .timeline { --strip-height: 40px; }
  dd { font-size: 1.5em; }
}
