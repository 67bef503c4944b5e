.bundles {
  display: grid;
  grid-template-columns: minmax(0, 1fr);
  gap: 14px;
  max-width: 640px;
  margin: 8px auto;
}

.bundles p { margin: 0 }
.bundles :global(li) { padding-block: 6px }

.bundle { flex: 1; display: flex; align-items: center; gap: 8px; min-width: 0 }
.about { flex: 1 0 auto; display: grid; white-space: nowrap }

.sheets {
  flex: none;
  width: 30px;
  height: 40px;
  margin-right: 6px;
  background: var(--edge);
  box-shadow: 0 0 0 1px #0005, -3px 2px 0 var(--paper), -3px 2px 0 1px #0005;
}

.choices { display: flex; flex-wrap: wrap; justify-content: end; gap: 4px 8px; min-width: 0 }
.choices select { flex: auto; width: auto; max-width: 100% }

footer button { border-color: var(--border); background: var(--card) }
