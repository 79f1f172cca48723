.lessons {
  display: grid;
  grid-template-columns: auto minmax(0, 1fr);
  align-items: center;
  gap: 0.45rem 1.2rem;
}

/* The panel's choices sit beside the tabs, and its words go below both. */
.lesson { display: contents }
.moral, .brief { grid-column: 1 / -1 }

.choices {
  display: flex;
  gap: 0.4rem;
  min-width: 0;
  padding: 3px;
  overflow-x: auto;
  scrollbar-width: thin;
}

.choices button { flex: none; border-radius: 2rem }

.choices button[aria-pressed="true"] {
  border-color: var(--primary);
  background: var(--primary);
  color: var(--primary-foreground);
}

/* A tick fits in its button's padding, since a longer row might gain a scroll bar. */
.challenges button { gap: 0.25rem; padding-inline: 1.25rem }
.challenges button:has(.sr-only) { padding-inline: 0.625rem }
.challenges :global(svg) { width: 1rem; height: 1rem; margin: 0 }

@media (width < 44rem) {
  .lessons { grid-template-columns: minmax(0, 1fr) }
}
