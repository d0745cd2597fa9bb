.cassettes {
  display: grid;
  grid-template-columns: repeat(auto-fit, minmax(8.5rem, 1fr));
  align-content: space-between;
  gap: 0.5rem 1rem;
  margin: 0;
  padding: 0;
  list-style: none;
}

li { display: grid; grid-template-columns: auto 1fr; align-items: baseline; gap: 0.1rem; margin: 0 }
strong { color: var(--note) }
.left { font-size: 0.8125rem; text-align: end }
.drawer, .fate { grid-column: 1 / -1 }
.drawer { display: flex; height: 1.6rem; padding: 3px; border-radius: 5px; background: var(--cassette) }

/* This is the plate that presses the notes toward the front of the cassette. */
.drawer::after { content: ""; flex: 0 0 4px; border-radius: 1px; background: #a9b0ac }

.notes {
  background: repeating-linear-gradient(
    90deg,
    var(--note) 0 2px,
    color-mix(in srgb, var(--note) 45%, white) 2px 3px
  );
}

.fate { color: var(--muted-foreground); font-size: 0.75rem }
.is-out .fate { color: var(--refused); font-weight: 600 }
