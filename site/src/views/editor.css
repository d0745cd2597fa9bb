.editor { width: min(38rem, 100vw - 1rem); max-width: none }
.preview { min-height: 5.5rem; padding: 0.75rem 1rem; border-radius: 8px; background: var(--paper) }
.preview p { margin: 0 }
.preview .off-notice { margin-top: 0.35rem }
.preview .forecast { display: flex; flex-wrap: wrap; gap: 0 1.5rem; margin-top: 0.35rem; color: var(--muted-foreground) }
.forecast b { color: var(--foreground) }
