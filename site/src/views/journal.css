.journal { --background: var(--panel) }

.note-chip {
  display: inline-block;
  margin: 1px 0 1px 0.25rem;
  padding: 0.05rem 0.4rem;
  border-radius: 4px;
  background: color-mix(in srgb, var(--note) 10%, var(--panel));
  color: var(--note);
  font-size: 0.75rem;
  font-weight: 650;
}
