.arrows {
  position: absolute;
  top: calc(100% - 0.2rem);
  display: grid;
  padding: 0.1rem 0.55rem;
  border-radius: 8px;
  background: color-mix(in srgb, var(--card) 78%, transparent);
  font-size: 0.8rem;
  font-weight: 600;
  line-height: 1.25;
  text-align: center;
  white-space: nowrap;
  translate: -50% 0;
}

.arrows span { color: var(--tone) }

.details {
  display: grid;
  grid-template-columns: repeat(auto-fit, minmax(min(26rem, 100%), 1fr));
  gap: 0.9rem;
}

.panel :global(:is(table, thead, tr, th, td)) { background: var(--card) }
.panel { gap: 0.6rem; padding: 1rem }
h2 { font-size: 1.05rem }
sub, sup { font-size: 0.7em }
p { margin: 0 }

.formula {
  display: block;
  margin-top: 0.2rem;
  font: italic 1.2rem var(--font-heading);
  text-align: center;
}

@media (width < 44rem) {
  .arrows { font-size: 0.72rem }
  .panel :global(:is(th, td)) { padding-inline: 0.2rem; font-size: 0.78rem; white-space: normal }
}
