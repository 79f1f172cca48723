@import "stet/look";

@palette { color: #2f6b4f; gray: warm }

:root {
  --radius: 10px;
  --font-heading: "Iowan Old Style", "Palatino Linotype", Palatino, Georgia, "Liberation Serif", serif;
  --catalyst: light-dark(#a0269b, #f09ae9);
}

/* Whatever stands for a substance takes its color from one of these. */
.of-a { --tone: light-dark(#c8480a, #ffa060) }
.of-b { --tone: light-dark(#2456d6, #86b2ff) }
.of-reactant { --tone: light-dark(#535c68, #c2c8d0) }

/* A scroll bar that came and went with the page's length would shift the diagram sideways. */
html { overflow-y: scroll }

html, body { background: light-dark(#f6f3ea, #131512) }

.panel {
  display: flex;
  flex-direction: column;
  min-width: 0;
  overflow: clip;
  border: 1px solid var(--border);
  border-radius: 14px;
  background: var(--card);
  box-shadow: 0 1px 3px #0000000d;
}

/* A slider draws whatever is in --track. Its thumb's focus ring reaches outside it. */
input[type="range"] {
  appearance: none;
  min-width: 0;
  height: 1.6rem;
  margin: 0;
  overflow: visible;
  background: var(--track, linear-gradient(var(--accent) 0 0)) center / 100% 0.5rem no-repeat;
  cursor: pointer;
}

input[type="range"]::-webkit-slider-thumb {
  appearance: none;
  box-sizing: border-box;
  width: 1.25rem;
  height: 1.25rem;
  border: 3px solid var(--foreground);
  border-radius: 50%;
  background: var(--card);
  box-shadow: none;
}

input[type="range"]::-moz-range-thumb {
  box-sizing: border-box;
  width: 1.25rem;
  height: 1.25rem;
  border: 3px solid var(--foreground);
  border-radius: 50%;
  background: var(--card);
}
