.advice {
  display: grid;
  grid-template-columns: minmax(0, 1fr);
  gap: 10px;
  margin: 0 3px 3px 0;
  padding: 12px;
  border: 2px solid var(--blue-pencil);
  border-radius: var(--radius);
  background: var(--card);
  box-shadow: 3px 3px 0 var(--blue-pencil);
  overflow-wrap: anywhere;
}

/* The search waits for the drop, so during a drag its answer is out of date. */
.stale { opacity: 0.4 }

h3 { margin: 0; color: var(--blue-pencil); font-size: 16px; font-weight: 800 }

ol { display: grid; gap: 8px; margin: 0; padding: 0; list-style: none }
li { display: flex; align-items: center; gap: 8px; margin: 0 }

.move {
  flex: 1;
  display: grid;
  justify-content: start;
  gap: 0;
  min-width: 0;
  text-align: start;
  white-space: normal;
}

.move:hover strong { text-decoration: underline }

.note { margin: 0; color: var(--muted-foreground); font-size: 12.5px; line-height: 1.35 }

footer { display: flex; gap: 8px }
footer .primary { flex: 1 }

.hint { display: grid; gap: 8px; padding-top: 10px; border-top: 1px dashed var(--blue-pencil) }
.hint button { height: auto; white-space: normal }

.asking { display: flex; flex-wrap: wrap; align-items: center; gap: 8px }
.asking button { flex: 1 }
.asking label { display: flex; align-items: center; gap: 6px }
.asking select { width: auto }

.searching { display: flex; align-items: center; gap: 8px }
