.stage { position: relative; container-type: size; overflow: auto hidden; scrollbar-width: thin }

/* A wide window crops the open water at the top, and a narrow one scrolls sideways. */
.scene {
  position: absolute;
  inset: auto 0 0;
  width: max(min(100cqw, 222cqh), min(175cqh, 920px));
  aspect-ratio: 2800 / 1600;
  margin-inline: auto;
  user-select: none;
}

.scene::after {
  content: "";
  position: absolute;
  inset: 0;
  background: linear-gradient(to right, var(--abyss), transparent 2.5% 97.5%, var(--abyss));
  box-shadow: inset 0 0 1.5rem var(--abyss);
  pointer-events: none;
}

canvas, .water { position: absolute; inset: 0; width: 100%; height: 100% }

.water {
  padding: 0;
  border: 0;
  border-radius: 0;
  background: none;
  box-shadow: none;
  outline-offset: -4px;
  cursor: crosshair;
  touch-action: manipulation;
  -webkit-tap-highlight-color: transparent;
}

.stone {
  position: absolute;
  aspect-ratio: 3 / 2;
  translate: -50% -50%;
  border-radius: 50%;
  cursor: grab;
  touch-action: none;
}

.stone:active { cursor: grabbing }
.stone.anchored { cursor: not-allowed }
.stone.behind-coral { cursor: crosshair }
