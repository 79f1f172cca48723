/* Each part has the same size whatever it says, so that the diagram below holds still. */
.quest {
  display: grid;
  grid-template-columns: auto 1fr 9em;
  align-items: center;
  gap: 0.4rem 0.7rem;
  padding: 0.45rem 0.6rem 0.45rem 1rem;
  border: 1px solid var(--border);
  border-radius: 14px;
  background: var(--card);
  transition: background-color 200ms, border-color 200ms;
}

.done { border-color: var(--success-mark); background: var(--success-soft) }
.done .reply b { color: var(--success) }
p { margin: 0 }

.standing { display: inline-block; width: 19em; white-space: nowrap }
.next { display: flex; justify-content: end; align-items: center; min-height: 2rem }

@media (pointer: coarse) {
  .next { min-height: 2.75rem }
}

@media (width < 44rem) {
  .quest { grid-template-columns: auto 1fr }
  .standing { display: block; width: auto; white-space: normal }
  .reply { margin-top: 0.3rem }
  .next { grid-column: 2; justify-content: start }
}

@media (width < 23rem) {
  .standing { min-height: 2lh }
}
