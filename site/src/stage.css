.stage { grid-area: stage }

/* A finger on the picture aims and never scrolls, so the picture leaves the caption room on screen. */
canvas {
  --bleed: 0rem;
  --width: min(100% + 2 * var(--bleed), (100svh - var(--caption-height) - 0.7rem) * var(--picture-ratio));
  display: block;
  width: var(--width);
  max-width: none;
  height: auto;
  margin-inline: calc((100% - var(--width)) / 2);
  aspect-ratio: var(--picture-ratio);
  border-radius: 14px;
  cursor: crosshair;
  touch-action: none;
}

.caption { display: flex; align-items: center; justify-content: center; gap: 1rem; min-height: var(--caption-height) }
.caption.ended { min-height: 0 }
.caption p { margin: 0; font-size: 1rem }
.caption .refused { color: var(--alarm) }
