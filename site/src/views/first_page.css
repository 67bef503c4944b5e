.first-page { display: flex; flex-wrap: wrap; align-items: center; gap: 4px 14px }
.first-page label { display: flex; align-items: center; gap: 8px; margin: 0; white-space: nowrap }
.first-page input { width: 5em }
.first-page p { flex: 1 1 16em; margin: 0; font-size: 12.5px; line-height: 1.25 }

.refusal { color: var(--red-pencil); font-weight: 700 }

.alert { flex: none; margin: 8px 12px }
