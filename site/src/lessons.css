.choices {
  display: flex;
  gap: 0.4rem;
  min-width: 0;
  padding: 3px;
  overflow-x: auto;
  scrollbar-width: thin;
}

.choices button { flex: none; border-radius: 2rem }

.choices button[aria-pressed="true"] {
  border-color: var(--primary);
  background: var(--primary);
  color: var(--primary-foreground);
}

.moral { margin: 0 }
