.reader {
  width: min(96vw, max(340px, (100dvh - 280px) * 1.41), 900px);
  max-width: none;
  --panel-ink: 0.85;
  --torn: none;
}

header, .turning { display: flex; align-items: center; justify-content: space-between }
h2 { margin: 0 }

.book { direction: rtl; display: grid; grid-template-columns: 50% 50% }

figure { direction: ltr; margin: 0; perspective: 2200px }

.leaf { position: relative; box-shadow: 0 4px 10px #0004 }

/* This is the shadow of the gutter, where the two pages meet. */
.leaf::after {
  content: "";
  position: absolute;
  inset: 0;
  background: linear-gradient(var(--outward), #0004, transparent 8%);
}

figure:first-child .leaf { --outward: to right; --lifted: -75deg; transform-origin: left }
figure:last-child .leaf { --outward: to left; --lifted: 75deg; transform-origin: right }

.inside-cover {
  display: grid;
  place-content: center;
  aspect-ratio: 100 / 142;
  background: var(--desk);
  color: var(--muted-foreground);
}

figcaption {
  display: grid;
  align-content: start;
  margin: 8px 6px 0;
  color: var(--foreground);
  line-height: 1.3;
  text-align: center;
  overflow-wrap: anywhere;
}

figcaption small { color: var(--muted-foreground) }
figcaption.faulty span { color: var(--red-pencil); font-weight: 700 }

@keyframes settle { from { transform: rotateY(var(--lifted)) } }

@media (prefers-reduced-motion: no-preference) {
  .forward figure:first-child .leaf,
  .book:not(.forward) figure:last-child .leaf { animation: settle 0.25s ease-out }
}
