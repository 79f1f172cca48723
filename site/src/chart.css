figure {
  display: flex;
  flex: 1;
  flex-direction: column;
  margin: 0;
}

.plot {
  position: relative;
  flex: 1;
  min-height: 12rem;
  margin: 2.2rem 1.4rem 1.6rem 3.4rem;
  cursor: ew-resize;
  touch-action: pan-y;
  user-select: none;
}

svg {
  position: absolute;
  inset: 0;
  width: 100%;
  height: 100%;
  overflow: visible;
}

.level, .tick {
  position: absolute;
  color: var(--muted-foreground);
  font-size: 0.72rem;
  white-space: nowrap;
}

.level { inset-inline: 0; border-top: 1px solid var(--border) }
.level span { position: absolute; right: calc(100% + 0.55rem); translate: 0 -55% }
.tick { inset-block: 0 -4px; border-left: 1px solid var(--border) }
.tick span { position: absolute; top: calc(100% + 2px); translate: -50% 0 }
.join { position: absolute; inset-block: 0 -1.2rem; border-left: 1px dotted var(--muted-foreground) }

.stretches {
  display: grid;
  grid-auto-columns: minmax(0, 1fr);
  grid-auto-flow: column;
  gap: 2px;
  margin: -0.2rem 1.4rem 0.2rem 3.4rem;
  font-size: 0.72rem;
  line-height: 1.3;
  text-align: center;
}

.stretches div { padding-block: 0.1rem; border-radius: 5px; background: var(--muted) }
.stretches b { display: block }
.stretches span { white-space: nowrap }

polyline {
  fill: none;
  stroke: var(--tone);
  stroke-width: 3px;
  stroke-linejoin: round;
  vector-effect: non-scaling-stroke;
}

/* R's usual gray is just as dark as B's blue, so it would be lost where they take turns. */
svg .of-reactant { --tone: light-dark(#8b939e, #767e89) }
.area { fill: var(--tone); opacity: 0.1 }
.uncatalyzed { stroke-width: 1.5px; stroke-dasharray: 5 4 }

.leaders {
  position: absolute;
  inset: auto 0 calc(100% + 0.75rem);
  display: flex;
  gap: 2px;
  overflow: clip;
  border-radius: 5px;
}

/* However brief a lead is, there's room for its letter. */
.leaders span {
  overflow: clip;
  min-width: 0.7rem;
  height: 1.25rem;
  background: color-mix(in srgb, var(--tone) 14%, transparent);
  color: var(--tone);
  font-size: 0.75rem;
  font-weight: 650;
  line-height: 1.25rem;
  text-align: center;
}

.leaders .of-reactant { min-width: 1.3rem }

.playhead { position: absolute; inset: 0 }

.playhead::before {
  content: "";
  position: absolute;
  inset-block: 0;
  left: var(--across);
  width: 2px;
  background: color-mix(in srgb, var(--foreground) 55%, transparent);
  translate: -50% 0;
}

/* Markers that are abreast straddle the playhead, as far as the chart's margins allow. */
.playhead span {
  --pitch: calc(1.15rem + 2px);
  --spread: calc((var(--lanes) - 1) * var(--pitch));
  position: absolute;
  left: clamp(0%, var(--across) - var(--spread) / 2, 100% + var(--pitch) / 2 - var(--spread));
  margin-left: calc(var(--lane) * var(--pitch));
  width: 1.15rem;
  border-radius: 50%;
  outline: 2px solid var(--card);
  background: var(--tone);
  color: var(--card);
  font: 750 0.7rem / 1.15rem var(--font-sans);
  text-align: center;
  translate: -50% 50%;
}

/* A pointer then finds the line that the eye does, which is how the tests see what's on top. */
.area, .playhead { pointer-events: none }

figcaption {
  padding: 0 1.4rem 0 3.4rem;
  text-align: center;
  color: var(--muted-foreground);
  font-size: 0.75rem;
}

@media (width < 34rem) {
  .tick { font-size: 0.62rem }
  .stretches { font-size: 0.66rem }
}
