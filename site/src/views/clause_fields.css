fieldset { display: grid; gap: 0.35rem; min-width: 0; margin: 0; padding: 0; border: 0 }
legend { margin-bottom: 0.35rem; padding: 0; font-size: 0.875rem; font-weight: 600 }
.sentence { display: flex; flex-wrap: wrap; align-items: center; gap: 0.5rem }
.sentence select { width: auto }
.sentence input { width: 4.5rem }
.sentence input:invalid, .sentence > input[aria-invalid=true], .sentence .input:has([aria-invalid=true]) { border-color: var(--refused) }
.sentence .input { width: 6.5rem; padding-inline-start: 0.7rem }
.sentence .input input { width: 100% }
