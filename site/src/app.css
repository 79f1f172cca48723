main {
  display: grid;
  grid-template-columns: minmax(0, 1fr);
  align-content: start;
  gap: 0.9rem;
  max-width: 88rem;
  margin-inline: auto;
  padding: 0.9rem clamp(0.6rem, 2vw, 1.75rem) 3rem;
}

header {
  display: flex;
  justify-content: space-between;
  align-items: start;
  gap: 0.5rem;
}

hgroup {
  display: flex;
  flex-wrap: wrap;
  align-items: baseline;
  gap: 0 1rem;
}

h1 { font-size: clamp(1.35rem, 3vw, 1.9rem) }

hgroup p { margin: 0; color: var(--muted-foreground) }

.workspace {
  display: grid;
  gap: 0.9rem;
}

@media (width >= 60rem) {
  .workspace { grid-template-columns: minmax(0, 7fr) minmax(0, 5fr) }
}

/* On a phone the tagline gets a line of its own, under the title and the buttons. */
@media (width < 34rem) {
  header { display: grid; grid-template-columns: 1fr auto; align-items: center; gap: 0 }
  hgroup { display: contents }
  hgroup p { grid-area: 2 / 1 / auto / -1 }
}
