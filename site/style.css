@import "stet/look";

@palette { color: #14594a; gray: warm }

:root {
  --font-size: 14px;
  --radius: 8px;
  --paper: light-dark(#f5f1e8, #151412);
  --panel: light-dark(#fffefb, #201f1c);
  --track: light-dark(#ebe6da, #33312c);
  --refused: light-dark(#b3202f, #ff8a8f);
  --good: light-dark(#17704a, #6fd3a3);
}

html, body { background: var(--paper); font-variant-numeric: tabular-nums }
h2 { font-size: 1.1rem; margin: 0 }
h3 { font-size: 1rem; margin: 0 }

/* Each denomination has the color of the real note. */
.note-fifty { --note: light-dark(#b03a92, #e583cb) }
.note-hundred { --note: light-dark(#c2511a, #f59a62) }
.note-two_hundred { --note: light-dark(#237f50, #62c793) }
.note-five_hundred { --note: light-dark(#2d68bd, #7cb0f5) }

.panel {
  min-width: 0;
  padding: 1rem 1.25rem;
  border: 1px solid var(--border);
  border-radius: 12px;
  background: var(--panel);
}

.panel-heading {
  display: flex;
  flex-wrap: wrap;
  align-items: center;
  justify-content: space-between;
  gap: 0.5rem 1rem;
  margin-bottom: 0.75rem;
}

.panel-heading p { margin: 0; color: var(--muted-foreground); font-size: 0.8125rem }
.bad { color: var(--refused) }
.good { color: var(--good) }

@media (max-width: 600px) {
  .panel { padding: 0.875rem 0.75rem }
}
