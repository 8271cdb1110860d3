.strip { display: block; width: 100%; height: var(--strip-height, 38px); border-radius: 6px; }
path { vector-effect: non-scaling-stroke; }

.oxide { fill: #4f2e22; }
.tuned { fill: #1f8a78; }
.melody { stroke: var(--cream); stroke-width: 2.5px; }
.scar { fill: var(--hurt); fill-opacity: 0.85; }
.kink { fill: none; stroke: #4a0f22; stroke-width: 2px; }
.head { stroke: var(--amber); stroke-width: 4px; }
