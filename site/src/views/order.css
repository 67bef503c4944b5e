.order-row { flex: 1; display: flex; align-items: center; gap: 4px; min-width: 0 }

/* Marks come and go during a drag, and a row's height has to stay the same. So they never wrap, and
   the room is shared out in this order: their icons, the start of the title, their words, the
   details, and the rest of the title. A chapter's title has a line of its own. */
.about {
  --icons: calc(var(--marks) * 18px);
  --title-start: 88px;
  --line: 16.5px;
  container-type: inline-size;
  flex: 1;
  display: flex;
  align-items: center;
  overflow: hidden;
  white-space: nowrap;
}

.title {
  flex: 1 0 min(var(--title-start), 100% - var(--icons));
  max-width: max-content;
  overflow: hidden;
  font-size: 12.5px;
  text-overflow: ellipsis;
}

.details, .marks {
  display: flex;
  height: var(--line);
  color: var(--muted-foreground);
  font-size: 11.5px;
}

.details > span, .marks > span { display: inline-flex; align-items: center; height: 100% }

/* A detail that doesn't fit wraps out of sight. The empty box lets even the first do so. */
.details { flex-wrap: wrap; overflow: hidden }
.details::before { content: ""; height: 100% }
.details > span { gap: 3px; margin-inline-start: 8px }
.details .kind { font-size: 10px; letter-spacing: 0.06em; text-transform: uppercase }

.marks { flex: none; margin-inline-start: auto }
.marks > span { margin-inline-start: 4px }
.marks :global(svg) { width: 14px; height: 14px }
.marks .fault { color: var(--red-pencil); font-weight: 700 }

/* The factor makes this all or nothing, so that no word is cut short. */
.words {
  --needed: calc(var(--title-start) + var(--icons) + var(--marks) * 6px + var(--letters) * 1.1ch);
  max-width: calc((100cqw - var(--needed)) * 10000);
  overflow: hidden;
  text-indent: 3px;
}

[data-kind="chapter"] .about { --title-start: 0px; flex-wrap: wrap }
[data-kind="chapter"] .title { min-width: 100%; font-size: 14px; font-weight: 700 }
[data-kind="chapter"] .details { flex: 1 1 1px }
[data-kind="chapter"] .details > :first-child { margin-inline-start: 0 }

.pages {
  padding: 3px 4px;
  font-size: 12px;
  font-variant-numeric: tabular-nums;
  white-space: nowrap;
}

.pages:hover { text-decoration: underline }

.order-row > .icon :global(svg) { width: 13px; height: 13px }

.order { gap: 3px }

.order > :global(li) {
  min-height: 0;
  gap: 2px;
  padding: 0 2px;
  border-color: transparent;
  background: var(--desk);
  box-shadow: none;
}

.order > :global(li:has([data-kind="chapter"])) {
  padding-block: 4px;
  border-color: var(--border);
  background: var(--card);
}
