/* There's always room for the longest message, so that the page doesn't jump during a drag. */
.coach {
  display: grid;
  flex: 1;
  grid-template-columns: auto 1fr;
  align-items: center;
  gap: 0.6rem;
  min-height: 3.6rem;
  padding: 0.35rem 1rem;
  line-height: 1.35;
}

.stopped { background: var(--warning-soft); color: var(--warning) }
p { margin: 0 }

@media (width < 34rem) {
  .coach { min-height: 5.6rem }
}
