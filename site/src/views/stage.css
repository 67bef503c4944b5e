.stage { display: grid; grid-template: auto minmax(0, 1fr) / minmax(0, 1fr); height: 100% }

.stage > :global([role="tablist"]) {
  margin: 0;
  padding-inline: 12px;
  background: var(--background);
}

.stage > :global([role="tabpanel"]) {
  display: flex;
  flex-direction: column;
  gap: 0;
  margin: 0;
  padding: 0;
}

.count {
  padding: 0 5px;
  border-radius: 9px;
  background: var(--red-pencil);
  color: var(--background);
  font-size: 11px;
}

.overview {
  display: grid;
  grid-template-columns: minmax(0, 1fr) auto;
  align-items: center;
  gap: 2px 8px;
  padding: 8px 16px;
  border-bottom: 1px solid var(--border);
  background: var(--background);
}

.overview p {
  display: flex;
  align-items: center;
  gap: 6px;
  margin: 0;
  color: var(--muted-foreground);
  font-size: 12.5px;
  line-height: 1.25;
}

.preview-bar {
  display: flex;
  align-items: center;
  gap: 8px;
  padding: 8px 12px;
  border-top: 3px solid var(--blue-pencil);
  background: var(--card);
}

.preview-bar span { flex: 1; color: var(--blue-pencil); font-weight: 700; line-height: 1.2 }
