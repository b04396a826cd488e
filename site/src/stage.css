.stage { grid-area: stage; position: relative }

canvas {
  display: block;
  width: 100%;
  height: auto;
  aspect-ratio: 960 / 690;
  border-radius: 14px;
  cursor: crosshair;
  touch-action: none;
}

.caption { display: flex; align-items: center; justify-content: center; gap: 1rem; min-height: 3.8rem }
.caption p { margin: 0; font-size: 1rem }
.caption .refused { color: #ff9d8f }

@media (max-width: 820px) {
  canvas { width: calc(100% + 1.5rem); max-width: none; margin-inline: -0.75rem; border-radius: 0 }
  .caption { justify-content: space-between }
  .caption p { font-size: 0.9rem; line-height: 1.25 }
}
