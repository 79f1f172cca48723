/* The margins put the slider's thumb under the chart's playhead. */
.transport {
  display: grid;
  grid-template-columns: calc(3.4rem - 0.625rem) 1fr;
  align-items: center;
  margin: 0 calc(1.4rem - 0.625rem) 0.3rem 0;
}

button {
  justify-self: center;
  margin-left: 0.3rem;
  border-radius: 50%;
}

.flask {
  display: grid;
  gap: 0.4rem;
  padding: 0.6rem 1rem;
  border-top: 1px solid var(--border);
  font-variant-numeric: tabular-nums;
}

h3 { font: 650 0.95rem var(--font-sans) }

.bar {
  display: flex;
  height: 0.7rem;
  overflow: clip;
  border-radius: 1rem;
}

.bar span { background: var(--tone) }

dl {
  display: grid;
  grid-template-columns: repeat(3, 1fr);
  margin: 0;
}

dl > div { display: block; color: var(--tone) }
dl > .of-reactant { text-align: center }
dl > .of-b { text-align: end }
dt { color: inherit; font-size: 0.78rem; font-weight: 600 }
dd { margin: 0; font-size: 1.35rem; font-weight: 700; line-height: 1.15 }
