.network { outline: none }
.panel-heading { margin: 0 0 0.5rem 0.25rem }
.panel-heading .count { margin-inline-end: auto }

.machines {
  display: grid;
  grid-template-columns: repeat(auto-fit, minmax(9.25rem, 1fr));
  gap: 0.625rem;
  width: auto;
  padding: 0;
  border: 0;
  box-shadow: none;
  background: none;
}

.machines :global([role="tab"]) {
  display: block;
  height: auto;
  margin: 0;
  padding: 0.625rem 0.75rem;
  border: 1px solid var(--border);
  border-radius: 12px;
  background: color-mix(in srgb, var(--panel) 55%, var(--paper));
  color: var(--foreground);
  outline-offset: -4px;
}

.machines :global([role="tab"]:hover) { background: var(--panel) }

.machines :global([role="tab"][aria-selected="true"]) {
  border-color: var(--primary-text);
  box-shadow: inset 0 0 0 1px var(--primary-text);
  background: var(--panel);
}

.machine-card { display: grid; gap: 0.125rem; text-align: start }
.title { display: flex; align-items: baseline; justify-content: space-between; margin-bottom: 0.25rem }
.outcome { font-size: 0.75rem; font-weight: 600 }

.life {
  display: grid;
  grid-template-columns: 2.7em 1fr 5em;
  align-items: center;
  gap: 0.3rem;
  font-size: 0.6875rem;
  font-weight: 400;
}

.life b { color: var(--note) }
.track { height: 6px; border-radius: 3px; background: var(--track); overflow: hidden }
.bar { display: block; height: 100%; background: var(--note); transition: width 0.3s }
.until { text-align: end }
