.checks { display: flex; flex-direction: column; gap: 12px }

h2.faulty { color: var(--red-pencil) }

#too-long { display: grid; gap: 8px }

.problems { margin: 0; padding: 0; list-style: none }
.problems:not(:has(li)) { display: none }
.problems li { margin: 0 }

.problem {
  display: grid;
  grid-template-columns: auto minmax(0, 1fr);
  align-items: start;
  gap: 0 10px;
  width: 100%;
  padding: 7px 4px;
  text-align: start;
  white-space: normal;
  overflow-wrap: anywhere;
}

.problem:hover { background: var(--desk) }

.sign {
  grid-row: span 2;
  display: grid;
  place-content: center;
  width: 28px;
  height: 28px;
  margin-top: 3px;
  border: 2px solid;
  border-radius: 50%;
  color: var(--red-pencil);
}

.detail { color: var(--muted-foreground); font-size: 12.5px; line-height: 1.35 }
.detail b { color: var(--red-pencil); font-weight: 500 }
.detail .link { font-size: inherit; white-space: normal }

#empty-pages { margin: 0 4px }

.passed { display: grid; justify-items: center; gap: 14px; padding: 20px 8px; text-align: center }
.passed p { margin: 0 }

.stamp {
  display: grid;
  place-content: center;
  width: 112px;
  height: 112px;
  border: 7px double;
  border-radius: 50%;
  color: var(--blue-pencil);
  font-size: 20px;
  font-weight: 900;
  text-transform: uppercase;
  rotate: -12deg;
}

@keyframes stamp { from { opacity: 0; scale: 1.8 } }

@media (prefers-reduced-motion: no-preference) {
  .stamp { animation: stamp 0.2s ease-in }
}
