.chart { --bar: var(--paid); padding-left: 2.3rem; font-size: 0.75rem }
.refused { --bar: var(--refused) }
.plots { position: relative; padding-top: 1.5rem; cursor: ew-resize; touch-action: pan-y; user-select: none }

.days { position: absolute; inset: 0; display: grid; grid-template-columns: repeat(3, 1fr) }
.days span { padding-left: 0.4rem; border-left: 1px solid var(--track); font-weight: 600 }

/* The drawings count upward from the bottom, as their data does. */
svg { position: relative; display: block; width: 100%; height: 100%; overflow: visible; transform: scaleY(-1) }

.stock-plot { position: relative; height: 11.5rem }
polyline { fill: none; stroke: var(--note); stroke-width: 2.25; stroke-linejoin: round; vector-effect: non-scaling-stroke }

.mark { position: absolute; inset-inline: 0; border-bottom: 1px solid var(--track) }
.mark span { position: absolute; right: calc(100% + 0.35rem); translate: 0 -50%; color: var(--muted-foreground) }

/* Each flag has its own height, so that those which are close in time don't cover each other. */
.flag { position: absolute; bottom: 0; border-left: 1px solid var(--note) }
.flag.note-fifty { height: 1.5rem }
.flag.note-hundred { height: 2.7rem }
.flag.note-two_hundred { height: 3.9rem }
.flag.note-five_hundred { height: 5.1rem }

.flag span {
  position: absolute;
  z-index: 1;
  padding: 0 0.3rem;
  border-radius: 0 3px 3px 0;
  background: var(--note);
  color: var(--panel);
  font-size: 0.6875rem;
  font-weight: 650;
  white-space: nowrap;
}

.flag.is-late span { right: 0; border-radius: 3px 0 0 3px }

.hour-plot { height: 2.5rem; margin-top: 0.6rem }
rect { fill: var(--bar) }

.future {
  position: absolute;
  inset: 0 -2px 0 auto;
  border-left: 2px solid var(--foreground);
  background: color-mix(in srgb, var(--panel) 55%, transparent);
}

.legend { display: flex; flex-wrap: wrap; gap: 0 0.6rem; margin: 0.4rem 0 0; color: var(--muted-foreground) }
.key::before { content: ""; display: inline-block; width: 0.7em; height: 0.7em; margin-right: 0.3em; background: var(--bar) }
