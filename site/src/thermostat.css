.thermostat {
  display: flex;
  flex-wrap: wrap;
  align-items: center;
  gap: 0.3rem 0.9rem;
  padding: 0.6rem 1rem;
  border-top: 1px solid var(--border);
}

label { display: flex; align-items: center; gap: 0.3rem; font-weight: 600 }
.badge { margin-right: auto; font-variant-numeric: tabular-nums }

.temperature {
  --track: linear-gradient(90deg, #6db6f2, #cfe3e8 30%, #f7dc9a 55%, #ec6a43);
  flex: 1;
}

.reading {
  display: flex;
  justify-content: end;
  align-items: baseline;
  gap: 0.45rem;
  min-width: 6.4rem;
  font-variant-numeric: tabular-nums;
}

small { color: var(--muted-foreground) }

@media (width < 34rem) {
  .thermostat { justify-content: space-between }
  .temperature { order: 1; flex-basis: 100% }
}

.temperature:disabled { opacity: 0.4; cursor: not-allowed }
