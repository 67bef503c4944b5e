@import "stet/look";

@palette { color: #1f5fd0; gray: warm; buttons: ink }

/* As on an editor's proofs, red pencil marks what's wrong and blue pencil what to do about it. */
:root {
  --radius: 5px;
  --font-size: 14px;
  --red-pencil: light-dark(#d21c1c, #ff6b61);
  --blue-pencil: light-dark(#1f5fd0, #7fb0ff);
  --desk: light-dark(#f1eee8, #22201e);
  --ink: #16130f;
  --highlight: #ffd92e;
  print-color-adjust: exact;
}

/* Each paper has the tint of its face, and the stronger one that its cut edge shows. */
[data-paper] { --edge: linear-gradient(var(--tint), var(--tint)) }
[data-paper="white"] { --paper: #f8f5ec; --tint: #d6d0c0 }
[data-paper="pink"] { --paper: #fbe3e4; --tint: #f0b5bb }
[data-paper="yellow"] { --paper: #fbf2c8; --tint: #ead77e }
[data-paper="green"] { --paper: #e0f0d8; --tint: #abd39c }
[data-paper="blue"] { --paper: #dcebf6; --tint: #a4c8e4 }
[data-paper="color"] { --paper: #fff; --edge: linear-gradient(120deg, #00b4f0, #f0308c, #ffd400) }

.swatch {
  display: inline-block;
  width: 10px;
  height: 10px;
  border-radius: 50%;
  background: var(--edge);
}

.app {
  display: grid;
  grid-template: auto minmax(0, 1fr) / minmax(0, 1fr);
  height: 100dvh;
  background: var(--desk);
}

.sidebar { display: flex; flex-direction: column; height: 100%; background: var(--background) }

.sidebar > header {
  display: flex;
  flex: none;
  align-items: center;
  justify-content: space-between;
  gap: 8px;
  min-height: 58px;
  padding: 6px 12px;
  border-bottom: 1px solid var(--border);
}

.sidebar h2 { margin: 0; font-size: 16px; font-weight: 800 }
.sidebar hgroup p { margin: 0; font-size: 12px }

.scrolls { position: relative; flex: 1; min-height: 0; padding: 12px; overflow: auto }

.move-number {
  display: grid;
  flex: none;
  place-content: center;
  width: 20px;
  height: 20px;
  border-radius: 50%;
  background: var(--blue-pencil);
  color: var(--background);
  font-size: 12px;
  font-weight: 700;
}

/* The swaps have numbers of their own, which mustn't be taken for the proposal's. */
.move-number.of-swaps { border-radius: 3px; background: var(--foreground) }

/* Panes that scroll would be cut off on paper, so a printout is the contents list alone. */
.printout { display: none }

@media print {
  .app { display: block; height: auto; background: none }
  .app > header, .app > main, .app dialog[open] { display: none }
  .printout { display: block }
}
