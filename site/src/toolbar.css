.tools { display: flex; flex: none; gap: 0.1rem }
