.best strong { padding: 1px 8px; border-radius: 8px; background: var(--tuned); }
