.advice {
  display: grid;
  grid-template-columns: minmax(0, 1fr);
  gap: 10px;
  margin: 0 3px 3px 0;
  padding: 12px;
  border: 2px solid var(--blue-pencil);
  border-radius: var(--radius);
  background: var(--card);
  box-shadow: 3px 3px 0 var(--blue-pencil);
  overflow-wrap: anywhere;
}

/* The search waits for the drop, so during a drag its answer is out of date. */
.stale { opacity: 0.4 }

/* These also reach what other files draw inside the box. */
.advice :global(h3) { margin: 0; color: var(--blue-pencil); font-size: 16px; font-weight: 800 }
.advice :global(ol) { display: grid; gap: 8px; margin: 0; padding: 0; list-style: none }
.advice :global(footer) { display: flex; gap: 8px }
.advice :global(footer .primary) { flex: 1 }

.advice :global(.note) {
  margin: 0;
  color: var(--muted-foreground);
  font-size: 12.5px;
  line-height: 1.35;
}

li { display: flex; align-items: center; gap: 8px; margin: 0 }

.move {
  flex: 1;
  display: grid;
  justify-content: start;
  gap: 0;
  min-width: 0;
  text-align: start;
  white-space: normal;
}

.move:hover strong { text-decoration: underline }
