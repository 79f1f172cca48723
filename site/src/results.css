.headline {
  padding: 0.8rem 1rem 0.2rem;
  font-size: clamp(1.1rem, 1.7vw, 1.4rem);
  text-align: center;
}

.results {
  display: grid;
  grid-template-columns: repeat(auto-fit, minmax(min(26rem, 100%), 1fr));
  gap: 0.9rem;
}

.panel { flex-direction: row; gap: 0.9rem; padding: 0.8rem 1rem }

.medal {
  flex: none;
  width: 3rem;
  height: 3rem;
  border-radius: 50%;
  background: var(--tone);
  color: var(--card);
  font-size: 1.6rem;
  font-weight: 800;
  line-height: 3rem;
  text-align: center;
}

.medal.tie { font-size: 1.05rem }
.words { display: grid; align-content: start; gap: 0.25rem }

h3 {
  display: flex;
  flex-wrap: wrap;
  align-items: center;
  gap: 0 0.4rem;
  font: 700 1rem var(--font-sans);
}

small { color: var(--muted-foreground); font-weight: 400 }
p { margin: 0 }

ul {
  display: flex;
  flex-wrap: wrap;
  gap: 0.4rem;
  margin: 0;
  padding: 0;
  list-style: none;
}

li {
  margin: 0;
  padding: 0 0.6rem;
  border-radius: 1rem;
  background: color-mix(in srgb, var(--tone) 12%, transparent);
  color: var(--tone);
  font-weight: 650;
  font-variant-numeric: tabular-nums;
}
