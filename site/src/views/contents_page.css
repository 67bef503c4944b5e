.contents-tab {
  display: grid;
  grid-template-columns: minmax(0, 1fr);
  gap: 12px;
  max-width: 600px;
  margin: 0 auto;
}

.contents-tab .row { justify-content: end }
.contents-tab button { border-color: var(--border); background: var(--card) }

.contents {
  padding: clamp(14px, 4%, 32px);
  background: #fffdf6;
  box-shadow: 0 1px 8px #0003;
  color: var(--ink);
  overflow-wrap: anywhere;
}

header {
  display: flex;
  flex-wrap: wrap;
  align-items: baseline;
  justify-content: space-between;
  gap: 0 16px;
  margin-bottom: 12px;
  padding: 10px 18px;
  background: radial-gradient(#fff3 1px, transparent 1.3px) 0 0 / 5px 5px, var(--ink);
  color: #fff;
}

h2 {
  margin: 0;
  color: var(--highlight);
  font-size: 34px;
  font-style: italic;
  font-weight: 900;
  text-transform: uppercase;
}

header p { margin: 0; font-weight: 700 }

.draft { margin: 0 0 8px; color: #c01818; font-size: 12.5px }

ol { margin: 0; padding: 0; list-style: none }

li {
  display: flex;
  align-items: baseline;
  gap: 8px;
  margin: 0;
  padding: 2px 0;
  break-inside: avoid;
}

.page-number {
  flex: none;
  min-width: 42px;
  border: 1px solid var(--ink);
  font-variant-numeric: tabular-nums;
  font-weight: 800;
  line-height: 20px;
  text-align: center;
  transform: skewX(-10deg);
}

[data-kind="chapter"] .page-number { background: var(--ink); color: #fff }
[data-kind="chapter"] .title { font-size: 15px; font-weight: 800 }

.color-note {
  flex: none;
  padding: 0 6px;
  border-radius: 9px;
  background: #d61a76;
  color: #fff;
  font-size: 10px;
  font-weight: 700;
  text-transform: uppercase;
}

.leader { flex: 1; border-bottom: 2px dotted #0004 }
.author { font-size: 13px; text-align: end }

@media print {
  .contents { padding: 0; background: none; box-shadow: none }
}
