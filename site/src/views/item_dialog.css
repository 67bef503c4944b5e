h2 { overflow-wrap: anywhere }

.fields { display: flex; align-items: end; gap: 12px }
.fields label { flex: 1; min-width: 0 }
.fields .kind { flex: 1.8 }

small { margin-top: -10px }

.pairs {
  display: grid;
  grid-template-columns: repeat(auto-fill, minmax(60px, 1fr));
  gap: 4px;
  width: 100%;
}

.pairs button { padding-inline: 0; font-variant-numeric: tabular-nums }
.pairs [aria-pressed="true"] { background: var(--blue-pencil); color: var(--background) }

.remove { margin-inline-end: auto }
