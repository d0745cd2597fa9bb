.network { outline: none }
.panel-heading { margin: 0 0 0.5rem 0.25rem }
.panel-heading .count { margin-inline-end: auto }

.machines {
  display: grid;
  grid-template-columns: repeat(auto-fit, minmax(10rem, 1fr));
  gap: 0.625rem;
  width: auto;
  padding: 0;
  border: 0;
  box-shadow: none;
  background: none;
}

.machines :global([role="tab"]) {
  display: grid;
  grid-template-columns: minmax(0, 1fr);
  align-items: stretch;
  height: auto;
  margin: 0;
  padding: 0;
  overflow: hidden;
  white-space: normal;
  border: 1px solid var(--border);
  border-radius: 12px;
  background: color-mix(in srgb, var(--panel) 55%, var(--paper));
  color: var(--foreground);
  outline-offset: -4px;
}

.machines :global([role="tab"]:hover) { background: var(--panel) }

.machines :global([role="tab"][aria-selected="true"]) {
  border-color: var(--primary-text);
  box-shadow: inset 0 0 0 1px var(--primary-text);
  background: var(--panel);
}

/* The name takes the spare height, so that the bars line up along a row. */
.machine-card {
  display: grid;
  grid-template-rows: 1fr;
  gap: 0.125rem;
  padding: 0.5rem 0.75rem 0.625rem;
  text-align: start;
}

.machine-card strong { line-height: 1.25; overflow-wrap: anywhere }
.is-refusing { background: color-mix(in srgb, var(--refused) 9%, transparent) }

.title {
  display: flex;
  flex-wrap: wrap;
  align-items: center;
  justify-content: space-between;
  gap: 0 0.25rem;
  margin-bottom: 0.25rem;
  font-size: 0.75rem;
}

.place { display: flex; align-items: center; gap: 0.15rem; color: var(--muted-foreground); font-weight: 400 }
.outcome { font-weight: 600; white-space: nowrap }
.outcome.bad { padding: 0 0.35rem; border-radius: 1em; background: var(--refused); color: var(--panel) }

.life {
  display: grid;
  grid-template-columns: 2.7em 1fr 5em;
  align-items: center;
  gap: 0.3rem;
  font-size: 0.6875rem;
  font-weight: 400;
}

.life b { color: var(--note) }
.track { height: 6px; border-radius: 3px; background: var(--track); overflow: hidden }
.bar { display: block; height: 100%; background: var(--note); transition: width 0.3s }
.until { text-align: end }
