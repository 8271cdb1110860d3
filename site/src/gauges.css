/* Large text grows only as far as the longest readings still fit on one line. With an em of 3.6cqw the
   panel is about 28em wide, which is enough for them. That depends on `.middle` in hud.css, the
   container whose width a cqw is 1% of. Without it, a cqw would be 1% of the window. */
.gauges { display: grid; gap: 4px; padding: 10px 16px; --largest: max(12px, 3.6cqw); font-size: min(1em, var(--largest)); }

p { margin: 0; white-space: nowrap; font-variant-numeric: tabular-nums; }
svg { width: 100%; height: 26px; }

.readings { display: grid; grid-template-columns: 1fr auto 1fr; gap: 6px; align-items: baseline; }
#pitch { font-size: 1.2em; font-weight: 700; color: var(--pitch); }
#limit { text-align: right; }
#limit b, .over b { color: var(--hurt); }

#lengths { text-align: center; font-size: 0.85em; color: var(--dim); }
#lengths b { display: inline-block; min-width: 3ch; color: var(--cream); }

.track { fill: #3a3158; }
.band { fill: var(--tuned); }
.too-hard { fill: var(--hurt); }
.needle { stroke: #fff; stroke-width: 4px; vector-effect: non-scaling-stroke; }

/* The mark is a flagpole. Its flag has a row of its own, so that it covers nothing. */
.mark { stroke: #ffe14d; stroke-width: 4px; vector-effect: non-scaling-stroke; }
.flag { position: relative; height: 1.25em; margin-block: -4px; line-height: 1.25; }
#worst { position: absolute; inset-block: 0; margin-right: -2px; padding-inline: 4px; border-radius: 4px 0 0 4px; color: var(--night); background: #ffe14d; }

@media (max-height: 700px) {
  .gauges { gap: 0; padding-block: 4px; }
  .flag { margin-block: 0; }
  svg { height: 20px; }
}

@media (max-height: 520px) {
  .gauges { padding: 2px 12px; }
  svg { height: 14px; }
}

@media (max-width: 800px) {
  .gauges { padding-inline: 8px; font-size: min(0.75rem, var(--largest)); }
  #pitch { font-size: 1em; }
}
