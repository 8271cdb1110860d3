/* The marks at its ends stick out by 10px. */
#route { display: block; width: calc(100% - 20px); height: 16px; margin-inline: auto; overflow: visible; stroke-linecap: round; }
#route svg { overflow: visible; }

line { stroke-width: 2px; }
.ahead { stroke: #8c82b5; }
.behind { stroke: var(--amber); }
