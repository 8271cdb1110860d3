.stage { grid-row: picture; width: 100%; height: 100%; overflow: visible; }

.loop { fill: none; stroke-width: 6; stroke-linejoin: round; }
.leader { stroke: #e9e2ff; stroke-opacity: 0.6; }
.song { stroke: #e08d4b; }
.crease { stroke: var(--hurt); stroke-width: 5; }

.quaver { fill: var(--pitch); }
.quaver.on-crease { fill: var(--amber); }

.target circle {
  fill: #fff2;
  stroke: #fff;
  stroke-width: 5;
  stroke-dasharray: 18 13.4;
  stroke-linecap: round;
  animation: turn 5s linear infinite;
}

@keyframes turn { to { rotate: 1turn; } }
@media (prefers-reduced-motion: reduce) { .target circle { animation: none; } }
