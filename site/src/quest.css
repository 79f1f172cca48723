.quest {
  display: grid;
  grid-template-columns: auto 1fr auto;
  align-items: center;
  gap: 0.4rem 0.7rem;
  padding: 0.45rem 0.6rem 0.45rem 1rem;
  border: 1px solid var(--border);
  border-radius: 14px;
  background: var(--card);
  transition: background-color 200ms, border-color 200ms;
}

.done { border-color: var(--success-mark); background: var(--success-soft) }
.done .reply b { color: var(--success) }
p { margin: 0 }

@media (width < 44rem) {
  /* The room for a reply is kept, so that the diagram doesn't jump when a challenge is solved. */
  .quest { grid-template-columns: auto 1fr }
  .standing { display: block }
  .reply { min-height: 3lh; margin-top: 0.3rem }
  .quest > :last-child { grid-column: 2; justify-self: start }
}
