.counts { display: grid; grid-template-columns: repeat(4, minmax(0, 1fr)); gap: 0.5rem }
.counts label { color: var(--note); font-size: 0.8125rem; font-weight: 650; white-space: nowrap }
input { min-width: 0; color: var(--foreground) }
input:invalid { border-color: var(--refused) }
.total { margin: 0; padding: 0.75rem 1rem; border-radius: 8px; background: var(--paper) }
h2 { overflow-wrap: anywhere }
.remove { margin-inline-end: auto }

@media (max-width: 26rem) {
  .counts { grid-template-columns: repeat(2, minmax(0, 1fr)) }
}
