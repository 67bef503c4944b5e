.plan { display: grid; gap: 2px }

.plan-row {
  direction: rtl;
  display: grid;
  grid-template-columns: repeat(var(--columns), minmax(0, 1fr));
  grid-template-rows: 20px auto 19px;
  break-inside: avoid;
}

.item-run {
  grid-row: 1;
  display: flex;
  margin-bottom: 3px;
  border-bottom: 1px solid var(--muted-foreground);
  color: var(--muted-foreground);
  font-size: 11px;
  line-height: 16px;
}

.item-run bdi { padding: 0 5px; overflow: hidden; text-overflow: ellipsis; white-space: nowrap }
.item-run.starts { margin-right: 3px }
.item-run[data-kind="ad"] { border-color: transparent }

.item-run.starts[data-kind="chapter"] bdi {
  background: var(--foreground);
  color: var(--background);
  font-weight: 700;
}

.opening {
  grid-row: 2;
  grid-column: span 2;
  display: grid;
  grid-template-columns: 50% 50%;
  margin: 0 4px;
}

.page {
  position: relative;
  display: block;
  min-width: 0;
  border-radius: 0;
  cursor: zoom-in;
  scroll-margin-top: 130px;
  transition: background 0.3s, box-shadow 0.3s;
}

.page.lit { background: var(--highlight); box-shadow: 0 0 0 4px var(--highlight) }
.page.lit .folio { color: var(--ink) }

.page .move-number {
  position: absolute;
  top: -11px;
  left: calc(50% - 10px);
  z-index: 1;
  outline: 2px solid var(--desk);
}

/* A swapped chapter has its title above its first page, so the swaps' badges sit on the page. */
.page .move-number.of-swaps { top: 6px }

.folio {
  display: block;
  color: var(--muted-foreground);
  font-size: 10px;
  font-variant-numeric: tabular-nums;
  line-height: 15px;
  text-align: center;
}

.cover {
  display: grid;
  place-content: center;
  align-self: start;
  aspect-ratio: 100 / 142;
  overflow: hidden;
  border: 1px dashed var(--muted-foreground);
  color: var(--muted-foreground);
  font-size: 9px;
}

.bundle-run {
  grid-row: 3;
  padding-top: 5px;
  background: var(--edge) top / 100% 4px no-repeat;
  color: var(--muted-foreground);
  font-size: 10px;
  line-height: 12px;
  white-space: nowrap;
}

.bundle-run.starts {
  margin-bottom: 3px;
  padding-right: 4px;
  border-right: 2px solid var(--foreground);
}
