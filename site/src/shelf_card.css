#shelf {
  width: min(440px, 100% - 24px);
  max-height: calc(100% - 24px);
  padding: 38px 16px 16px;
  border: 0;
  color: #2a2140;
  background: var(--insert);
}

/* Only the list scrolls, so that the way out stays in sight. */
#shelf[open] { display: flex; flex-direction: column; gap: 8px; }
#shelf > * { margin: 0; }

ol { display: grid; gap: 6px; min-height: 0; overflow-y: auto; padding: 3px; list-style: none; }

/* Each song is the spine of a cassette's case. */
#shelf li button {
  display: grid;
  grid-template-columns: minmax(0, 1fr) auto;
  gap: 0 12px;
  align-items: center;
  width: 100%;
  padding: 6px 12px;
  border-left: 8px solid var(--amber);
  border-radius: 6px;
  text-align: left;
}

cite { grid-column: 1 / -1; font: italic 700 1.1em / 1.2 var(--font-heading); }
small { color: inherit; font-weight: 400; }
li span { font-variant-numeric: tabular-nums; }
