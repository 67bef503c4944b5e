ul {
  display: grid;
  grid-template-columns: auto auto;
  gap: 8px;
  margin: auto 0 0;
  padding: 12px 4px 0;
  border-top: 1px solid var(--border);
}

li {
  display: flex;
  align-items: center;
  gap: 8px;
  margin: 0;
  color: var(--muted-foreground);
  font-size: 12px;
}

.example { direction: rtl; display: grid; grid-auto-columns: 24px; grid-auto-flow: column }
