.asking { display: flex; flex-wrap: wrap; align-items: center; gap: 8px }
.asking button { flex: 1 }
.asking label { display: flex; align-items: center; gap: 6px }
.asking select { width: auto }

.searching { display: flex; align-items: center; gap: 8px }
