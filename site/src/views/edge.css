.edge { position: relative; grid-column: 1 / -1; direction: rtl; display: flex; margin-top: 10px }

button {
  flex-basis: 0;
  justify-content: center;
  min-width: 0;
  height: 24px;
  min-height: 0;
  overflow: hidden;
  border-radius: 0;
  background: repeating-linear-gradient(90deg, #0000 0 2px, #00000012 2px 3px), var(--edge);
  box-shadow: inset 0 0 0 0.5px #0007;
  color: var(--ink);
  font-size: 11px;
  text-align: center;
}

button:hover { filter: brightness(1.06) }

.flag {
  position: absolute;
  top: -10px;
  width: 12px;
  height: 12px;
  margin-right: -6px;
  background: var(--red-pencil);
  clip-path: polygon(0 0, 100% 0, 50% 100%);
}
