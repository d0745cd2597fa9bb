.headline { font-size: 1.35rem; letter-spacing: -0.015em }

.figures {
  display: grid;
  grid-template-columns: repeat(auto-fit, minmax(8.5rem, 1fr));
  gap: 0.75rem;
  margin: 0;
}

.figures div { padding-left: 0.75rem; border-left: 2px solid var(--track) }
dt, dd { margin: 0; font-size: 0.8125rem }
dt { color: var(--muted-foreground); font-weight: 400 }
.figure { font-size: 1.45rem; font-weight: 650; line-height: 1.25; white-space: nowrap }
.caveats p { margin: 0.75rem 0 0; overflow-wrap: anywhere }
