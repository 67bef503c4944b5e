.order-row { flex: 1; display: flex; align-items: center; gap: 4px; min-width: 0 }

/* Nothing wraps, since marks come and go during a drag and a row's height has to stay the same. */
.about {
  flex: 1;
  display: flex;
  align-items: center;
  gap: 0 8px;
  min-width: 0;
  overflow: hidden;
  white-space: nowrap;
}

[data-kind="chapter"] .about { display: grid; grid-template-columns: minmax(0, 1fr) }

.title { min-width: 3em; overflow: hidden; font-size: 12.5px; text-overflow: ellipsis }
[data-kind="chapter"] .title { font-size: 14px; font-weight: 700 }

.marks { display: flex; gap: 8px; color: var(--muted-foreground); font-size: 11.5px }
.marks > span { display: inline-flex; align-items: center; gap: 3px }
.marks .kind { font-size: 10px; letter-spacing: 0.06em; text-transform: uppercase }
.marks .fault { color: var(--red-pencil); font-weight: 700 }

.pages {
  padding: 3px 4px;
  font-size: 12px;
  font-variant-numeric: tabular-nums;
  white-space: nowrap;
}

.pages:hover { text-decoration: underline }

.order-row > .icon :global(svg) { width: 13px; height: 13px }

.order { gap: 3px }

.order > :global(li) {
  min-height: 0;
  gap: 2px;
  padding: 0 2px;
  border-color: transparent;
  background: var(--desk);
  box-shadow: none;
}

.order > :global(li:has([data-kind="chapter"])) {
  padding-block: 4px;
  border-color: var(--border);
  background: var(--card);
}
