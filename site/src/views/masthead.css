.masthead {
  display: flex;
  align-items: center;
  gap: 8px;
  padding: 8px 16px;
  background: var(--ink);
}

.masthead h1 {
  margin: 0 8px 0 0;
  padding: 3px 12px;
  background: var(--highlight);
  box-shadow: 4px 3px 0 #e8372c;
  color: var(--ink);
  font-size: 18px;
  font-weight: 900;
  letter-spacing: -0.02em;
  text-transform: uppercase;
  white-space: nowrap;
  transform: skewX(-10deg);
}

.name {
  flex: 0 1 22rem;
  width: auto;
  min-width: 0;
  margin-inline-end: auto;
  border-color: transparent;
  background: none;
  box-shadow: none;
  font-size: 16px;
  font-weight: 700;
  text-overflow: ellipsis;
}

.name:hover { border-color: var(--border) }

.alert { border-radius: 0 }
.unreadable { display: flex; flex-wrap: wrap; align-items: center; gap: 6px 12px }

@media (width < 600px) {
  .masthead { gap: 2px; padding-inline: 12px 6px }

  .masthead h1 {
    flex: none;
    width: min-content;
    padding: 3px 6px;
    font-size: 11px;
    line-height: 1;
    white-space: normal;
  }

  .name { padding-inline: 4px; font-size: 14px }
}
