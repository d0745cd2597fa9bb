.rulebook { outline: none }
.toolbar { display: flex; align-items: center; gap: 0.125rem }
.preset { display: grid; padding-block: 0.2rem; text-align: start; white-space: normal }

.rules { display: grid; gap: 0.5rem }

.rules > :global(li) {
  gap: 0.125rem;
  padding: 0.6rem 0.5rem 0.25rem 0.125rem;
  border: 1px solid var(--border);
  border-radius: 10px;
  background: color-mix(in srgb, var(--panel) 55%, var(--paper));
}

.rule { flex: 1; min-width: 0 }
.line { display: flex; align-items: center }
.wish, .reach { flex: 1 }
.wish { padding-inline: 0.4rem; font-size: 0.875rem; line-height: 1.25 }
.reach { font-size: 0.75rem }
.scope { margin: 0.3rem 0 0; font-size: 0.8125rem; line-height: 1.35 }
.is-off .wish, .is-off .scope { color: var(--muted-foreground) }

.rank {
  flex: 0 0 1.25rem;
  border-radius: 50%;
  background: var(--primary-text);
  color: var(--panel);
  font-size: 0.75rem;
  font-weight: 700;
  line-height: 1.25rem;
  text-align: center;
}

.is-off .rank { background: var(--muted-foreground) }
.add { width: 100%; margin-top: 0.75rem }

.advice {
  margin: 0.75rem 0 0;
  padding: 0.6rem 0.75rem;
  border-radius: 8px;
  background: color-mix(in srgb, var(--doomed) 50%, var(--panel));
  font-size: 0.8125rem;
}

.promises {
  display: grid;
  gap: 0.4rem;
  margin: 1rem 0 0;
  padding: 0.75rem 0 0;
  border-top: 1px solid var(--track);
  color: var(--muted-foreground);
  font-size: 0.8125rem;
}

.promises li { display: flex; gap: 0.5rem; margin: 0 }
.promises :global(svg) { flex: none; margin-top: 0.15rem }

@media screen and (min-width: 62rem) {
  .rulebook { position: sticky; top: 1rem; max-height: calc(100dvh - 2rem); overflow-y: auto }
}
