.hint { display: grid; gap: 8px; padding-top: 10px; border-top: 1px dashed var(--blue-pencil) }
.hint button { height: auto; white-space: normal }
