/* Two lines are kept for this, so that the grid holds still during a replay. */
.gaps { min-height: 2lh }

.grid { display: grid; grid-template-columns: repeat(10, minmax(0, 1fr)); gap: 2px }

.cell {
  position: relative;
  display: block;
  min-height: 0;
  margin: 0;
  border-radius: 3px;
  font-size: clamp(0.6rem, 2.6vw, 0.72rem);
  font-weight: 400;
  line-height: 1.45rem;
  text-align: center;
  transition: background-color 0.25s, color 0.25s;
}

.cell input { position: absolute; inset: 0; width: 100%; height: 100%; margin: 0; border-radius: 0; opacity: 0; cursor: pointer }
.cell:hover { outline: 1px solid var(--foreground) }
.cell:has(:checked) { z-index: 1; outline: 2px solid var(--foreground); font-weight: 700 }
.cell:has(:focus-visible) { outline-width: 3px; outline-offset: 1px }

.safe { background-color: var(--safe) }
.doomed { background-color: var(--doomed) }
.lost { background-color: var(--lost); color: #fff }

.legend { display: flex; flex-wrap: wrap; gap: 0.25rem 1rem; margin: 0.6rem 0 0; color: var(--muted-foreground); font-size: 0.75rem }
.swatch { display: inline-block; width: 1.4em; height: 0.9em; margin-right: 0.35em; border-radius: 2px; vertical-align: -0.1em }
