.stage { grid-area: stage }

/* A finger on the picture aims and never scrolls, so the picture leaves the caption room on screen. */
canvas {
  --bleed: 0rem;
  --width: min(100% + 2 * var(--bleed), (100svh - 4.5rem) * 960 / 690);
  display: block;
  width: var(--width);
  max-width: none;
  height: auto;
  margin-inline: calc((100% - var(--width)) / 2);
  aspect-ratio: 960 / 690;
  border-radius: 14px;
  cursor: crosshair;
  touch-action: none;
}

.caption { display: flex; align-items: center; justify-content: center; gap: 1rem; min-height: 3.8rem }
.caption.ended { min-height: 0 }
.caption p { margin: 0; font-size: 1rem }
.caption .refused { color: #ff9d8f }

@media (max-width: 820px), (max-width: 34em) {
  canvas { --bleed: 0.75rem; border-radius: 0 }
  .caption { justify-content: space-between }
  .caption p { font-size: 0.9rem; line-height: 1.25 }
}
