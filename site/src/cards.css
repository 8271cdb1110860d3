h1 { font: italic 800 clamp(1.7rem, 5vmin, 2.4rem) / 1 var(--font-heading); }
h1 span { display: block; font-size: 2em; color: #d9402b; }
.lead { font-size: 1.1em; }

dl { display: grid; grid-template-columns: auto 1fr; gap: 12px 14px; align-items: start; margin: 0; }
dt { padding: 2px 10px; border-radius: 8px; text-align: center; font-weight: 700; color: var(--night); }
dd { margin: 0; }
.throw { background: var(--amber); }
.brake { background: var(--tuned); }
.hurt { background: #ff9db0; }

div.row { flex-wrap: nowrap; gap: var(--button-gap, 14px); }
.track { flex: 1 1 12em; margin: 0; }
cite { font-weight: 700; }

@media (max-height: 520px) { h1 span { display: inline; font-size: 1em; } }
