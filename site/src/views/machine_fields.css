.identity { display: grid; grid-template-columns: minmax(0, 2fr) minmax(0, 1fr); gap: 0 0.5rem }
input, select { min-width: 0 }
.objections { grid-column: 1 / -1 }
.objections p { margin: 0.5rem 0 0 }
