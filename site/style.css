@import "stet/look";

@palette { color: #ffb23f }

:root {
  --night: #191433;
  --cream: #fdf0d5;
  --dim: #b9aedb;
  --amber: #ffb23f;
  --tuned: #5fe3c0;
  --flat: #8fb4ff;
  --hurt: #ff5c7a;
  --radius: 12px;
}

body { margin: 0; background: var(--night); }

main {
  position: fixed;
  inset: 0;
  overflow: hidden;
  color: var(--cream);
  -webkit-user-select: none;
  user-select: none;
  -webkit-tap-highlight-color: transparent;
}

.room { position: absolute; inset: 0; touch-action: none; cursor: pointer; }

.panel { background: #120e26d9; border: 1px solid #ffffff1a; border-radius: 16px; }

.pitch-in_tune { --pitch: var(--tuned); }
.pitch-flat { --pitch: var(--flat); }
.pitch-sharp { --pitch: var(--amber); }
.pitch-stopped, .pitch-rewinding { --pitch: var(--dim); }
