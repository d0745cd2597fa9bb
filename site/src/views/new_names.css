h2, strong { overflow-wrap: anywhere }
.new-names { display: grid; gap: 0.5rem; margin: 0; padding: 0; list-style: none }
.new-names li { display: grid; grid-template-columns: minmax(0, 1fr) 9.5rem; align-items: center; gap: 0.75rem; margin: 0 }
.new-names small { display: block }
.outlook { padding: 0.75rem 1rem; border-radius: 8px; background: var(--paper) }
.outlook p { margin: 0 }
