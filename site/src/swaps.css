/* These are above the coach, so they hold still however long its message is. */
.swaps {
  display: flex;
  flex-wrap: wrap;
  justify-content: center;
  gap: 0.5rem;
  padding: 0.35rem 0.5rem;
}
