.sketch {
  position: relative;
  display: block;
  aspect-ratio: 100 / 142;
  background: var(--paper);
  box-shadow: 0 0 0 0.5px #0006;
  isolation: isolate;
}

/* The sketches are drawn in color, and lose it unless the page really prints in color. */
.sketch::before {
  content: "";
  position: absolute;
  inset: 0;
  background-size: 100% 100%;
  filter: grayscale(1);
  mix-blend-mode: multiply;
}

.sketch.in-color::before { filter: none }

[data-art="title"]::before { background-image: url(../art/title.svg) }
[data-art="ad"]::before { background-image: url(../art/ad.svg) }
[data-art="feature"]::before { background-image: url(../art/feature.svg) }

[data-art="panels"]::before { opacity: var(--panel-ink, 0.24) }
[data-art="panels"][data-variant="0"]::before { background-image: url(../art/panels-0.svg) }
[data-art="panels"][data-variant="1"]::before { background-image: url(../art/panels-1.svg) }
[data-art="panels"][data-variant="2"]::before { background-image: url(../art/panels-2.svg) }

[data-art="panels"].in-color {
  --panel-ink: 0.7;
  background: linear-gradient(160deg, #5fd0ff, #ffe04a 55%, #ff7a8a);
}

/* A picture is read from the right, so its first half is its right half. */
.sketch[data-art$="_half"]::before {
  background-image: url(../art/picture.svg);
  background-size: 200% 100%;
}

[data-art="first_half"]::before { background-position: right }
[data-art="second_half"]::before { background-position: left }

[data-art="empty"]::before {
  background-image: repeating-linear-gradient(135deg, #0005 0 1px, transparent 1px 6px);
}

.faulty::after {
  content: "";
  position: absolute;
  inset: -1px;
  border: 3px solid var(--red-pencil);
  background: #e5202024;
}

/* The halves of a split picture are neighbors in the plan, so they lean apart as if torn. */
.faulty[data-art="first_half"] { transform: var(--torn, rotate(7deg) scale(0.9)) }
.faulty[data-art="second_half"] { transform: var(--torn, rotate(-7deg) scale(0.9)) }
