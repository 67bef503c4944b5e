.checks { display: grid; grid-template-columns: minmax(0, 1fr); align-content: start; gap: 12px }

h2.faulty { color: var(--red-pencil) }

#too-long { display: grid; gap: 8px }

.problems { margin: 0; padding: 0; list-style: none }
.problems:not(:has(li)) { display: none }
.problems li { margin: 0 }

.problem {
  display: grid;
  grid-template-columns: auto minmax(0, 1fr);
  align-items: start;
  gap: 0 10px;
  width: 100%;
  padding: 7px 4px;
  text-align: start;
  white-space: normal;
  overflow-wrap: anywhere;
}

.problem:hover { background: var(--desk) }

.sign {
  grid-row: span 2;
  display: grid;
  place-content: center;
  width: 28px;
  height: 28px;
  margin-top: 3px;
  border: 2px solid;
  border-radius: 50%;
  color: var(--red-pencil);
}

.detail { color: var(--muted-foreground); font-size: 12.5px; line-height: 1.35 }
.detail b { color: var(--red-pencil); font-weight: 500 }
