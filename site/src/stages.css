.panel { gap: 0.5rem; padding: 0.6rem 1rem 0.8rem }

.heading, .start, .line, label {
  display: flex;
  flex-wrap: wrap;
  align-items: center;
  gap: 0.4rem 0.6rem;
}

h2 { margin: 0 0.8rem 0 0; font-size: 1.05rem }
.start { flex: 1; column-gap: 0.9rem }
label { gap: 0.35rem; padding-block: 0.25rem; font-weight: 400 }

ol {
  display: grid;
  grid-template-columns: repeat(auto-fill, minmax(min(max(17.5rem, 23%), 100%), 1fr));
  gap: 0.5rem;
  margin: 0;
  padding: 0;
  outline: none;
  list-style: none;
}

.stage {
  display: grid;
  align-content: space-between;
  gap: 0.4rem;
  margin: 0;
  padding: 0.5rem 0.6rem;
  border: 1px solid var(--border);
  border-radius: var(--radius);
}

.current { border-color: var(--primary); box-shadow: 0 0 0 1px var(--primary) }
.remove, .catalysts { margin-left: auto }
.length { display: flex; gap: 0.3rem }
.length input { width: 3.4rem; min-width: 0 }
.length select { width: 6.6rem; min-width: 0 }
.refusal { order: 1; flex-basis: 100%; margin: 0; font-size: 0.8rem }
.outcome { column-gap: 0.4rem; font-size: 0.78rem }

@media (width < 44rem) {
  h2 { margin-right: auto }
  .heading small { display: none }
  .start { order: 1; flex-basis: 100% }
}
