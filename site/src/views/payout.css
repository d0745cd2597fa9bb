.fascia {
  height: 12.25rem;
  padding: 1rem 1rem 0;
  border-radius: 10px;
  background: linear-gradient(var(--fascia-top), var(--fascia-bottom));
}

.slot { height: 1.1rem; border: 4px solid #59615e; border-radius: 6px; background: #0d100f }

.piles {
  display: flex;
  justify-content: center;
  gap: clamp(0.4rem, 2vw, 1rem);
  margin: -0.55rem 0 0;
  padding: 0;
  overflow: hidden;
  list-style: none;
}

.piles li { display: grid; align-content: start; justify-items: center; gap: 0.4rem; margin: 0 }
.pile-count { font-weight: 650; white-space: nowrap }

/* Each note overlaps all but the edge of the one under it. */
.pile { display: flex; flex-direction: column-reverse; padding-bottom: 6.2rem }

.banknote {
  position: relative;
  width: 4rem;
  height: 6.5rem;
  margin-bottom: -6.2rem;
  border: 1px solid var(--note);
  border-radius: 0 0 3px 3px;
  background:
    radial-gradient(circle at 50% 36%, #fff9 0 0.6rem, var(--note) 0.65rem 0.72rem, #0000 0.77rem),
    repeating-radial-gradient(circle at 50% 36%, #fff5 0 1px, #0000 1.5px 4px),
    linear-gradient(var(--note), color-mix(in srgb, var(--note) 20%, white));
  box-shadow: inset 0 0 0 2px #fff8, 0 1px 2px #0003;
}

.banknote b {
  position: absolute;
  inset: auto 0 0.3rem;
  color: color-mix(in srgb, var(--note) 50%, black);
  font: 700 1.45rem/1 "Times New Roman", serif;
  text-align: center;
}

@media (prefers-reduced-motion: no-preference) {
  .pile { animation: dispense 0.3s ease-out }
}

@keyframes dispense { from { translate: 0 -60% } }

.refusal { display: grid; gap: 0.25rem; margin: 2.75rem 0 0; text-align: center }
.refusal strong { color: var(--refused); font-size: 1.45rem }
.aside { margin: 0.75rem 0 0 }

.reasons { margin: 0.5rem 0 0; padding: 0; list-style: none; font-size: 0.8125rem }

.reasons li {
  display: grid;
  grid-template-columns: 1rem 1fr 4.75rem;
  align-items: baseline;
  gap: 0.5rem;
  margin: 0;
  padding: 0.4rem 0;
}

.reasons li + li { border-top: 1px solid var(--track) }
.reasons small { display: block; font-size: 0.75rem }
.rank { font-weight: 700; text-align: center }
.remaining { text-align: end; white-space: nowrap }
.share { display: block; min-width: 3px; height: 3px; margin-left: auto; border-radius: 2px; background: var(--primary-text) }
