.column {
  position: absolute;
  inset-block: 0;
  width: 18%;
  translate: -50% 0;
  cursor: ns-resize;
}

.column:hover, .column.held {
  background: linear-gradient(90deg, transparent, #ffffff1f 30% 70%, transparent);
}

/* A finger on the picture scrolls the page, unless it's on a handle. */
@media (pointer: coarse) {
  .column { display: none }
}

.handle {
  position: absolute;
  display: flex;
  align-items: center;
  gap: 0.3em;
  padding: 0.2em 0.45em 0.2em 0.7em;
  border: 2px solid var(--tone);
  border-radius: 2em;
  background: var(--card);
  color: var(--tone);
  font-size: 0.9rem;
  font-weight: 650;
  font-variant-numeric: tabular-nums;
  line-height: 1.4;
  white-space: nowrap;
  box-shadow: 0 2px 6px #0003;
  cursor: grab;
  touch-action: none;
  transition: box-shadow 120ms;
}

/* This makes a handle easier to hit than it looks. */
.handle::before {
  content: "";
  position: absolute;
  inset: -7px -10px;
}

.handle:hover, .handle.held {
  box-shadow: 0 0 0 5px color-mix(in srgb, var(--tone) 28%, transparent), 0 2px 6px #0003;
}

.handle.held { cursor: grabbing }

.hill { translate: -50% calc(-100% - 13px) }

.valley {
  translate: -50% 7px;
  background: var(--tone);
  color: var(--card);
}

/* Valley A is 14% of the way across. Its handle is centered there, unless it would cover the axis. */
.valley.of-a { translate: max(-50%, var(--axis-width) + 1px - 14cqw) 7px }

.valley b { font-size: 1.1em; font-weight: 800 }

.catalyst {
  --tone: var(--catalyst);
  translate: -50% 16px;
  padding: 0.15em 0.55em 0.15em 0.4em;
  border-style: dashed;
  border-width: 1.5px;
  font-size: 0.75rem;
}

.catalyst.in-use {
  border-style: solid;
  background: var(--tone);
  color: var(--card);
  font-size: 0.85rem;
}

.column.locked { display: none }

.handle.locked {
  box-shadow: none;
  opacity: 0.7;
  cursor: not-allowed;
  touch-action: auto;
}

@media (width < 34rem) {
  .handle { gap: 0.15em; padding-inline: 0.5em 0.25em; font-size: 0.8rem }
  .valley { gap: 0.3em; padding-inline: 0.4em }
  .valley :global(svg) { display: none }
  .catalyst { padding-inline: 0.25em 0.4em; font-size: 0.65rem }
}

@media (width < 22.5rem) {
  .catalyst :global(svg) { display: none }
}
