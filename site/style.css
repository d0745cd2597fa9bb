@import "stet/look";

@palette { color: #14594a; gray: warm }

:root {
  --font-size: 14px;
  --radius: 8px;

  --paper: #f5f1e8;
  --panel: #fffefb;
  --track: #ebe6da;
  --refused: #b3202f;
  --good: #17704a;
  --fifty: #b03a92;
  --hundred: #c2511a;
  --two-hundred: #237f50;
  --five-hundred: #2d68bd;
  --paid: #b9b3a4;
  --safe: #e6efe4;
  --doomed: #fae2a6;
  --lost: #a5303b;
  --cassette: #2b302e;
  --fascia-top: #e3e0d8;
  --fascia-bottom: #efece5;
}

@media screen and (prefers-color-scheme: dark) {
  :root {
    --paper: #151412;
    --panel: #201f1c;
    --track: #33312c;
    --refused: #ff8a8f;
    --good: #6fd3a3;
    --fifty: #e583cb;
    --hundred: #f59a62;
    --two-hundred: #62c793;
    --five-hundred: #7cb0f5;
    --paid: #625e55;
    --safe: #26332c;
    --doomed: #5b4715;
    --lost: #8f2731;
    --cassette: #0d0d0c;
    --fascia-top: #34332f;
    --fascia-bottom: #292825;
  }
}

html, body { background: var(--paper); font-variant-numeric: tabular-nums }
h2 { font-size: 1.1rem }
h3 { font-size: 1rem }

/* Each denomination has the color of the real note. */
.note-fifty { --note: var(--fifty) }
.note-hundred { --note: var(--hundred) }
.note-two_hundred { --note: var(--two-hundred) }
.note-five_hundred { --note: var(--five-hundred) }

.panel {
  min-width: 0;
  padding: 1rem 1.25rem;
  border: 1px solid var(--border);
  border-radius: 12px;
  background: var(--panel);
}

.panel-heading {
  display: flex;
  flex-wrap: wrap;
  align-items: center;
  justify-content: space-between;
  gap: 0.5rem 1rem;
  margin-bottom: 0.75rem;
}

.panel-heading :is(h2, h3) { margin: 0 }
.panel-heading p { margin: 0; color: var(--muted-foreground); font-size: 0.8125rem }
.bad { color: var(--refused) }
.good { color: var(--good) }

@media (max-width: 600px) {
  .panel { padding: 0.875rem 0.75rem }
}

/* Toasts, and whatever gets the focus, stay clear of the replay controls. */
html { scroll-padding-bottom: 4.5rem }
.toasts { --toasts-inset: auto 1.25rem 4.5rem auto }

/* A machine's name may be one long word. */
.panel-heading :is(h2, h3, p) { overflow-wrap: anywhere }
