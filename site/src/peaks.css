nav { display: flex; flex: 100 1 20rem; min-width: 0; max-width: 33rem }

.peak {
  position: relative;
  isolation: isolate;
  display: flex;
  flex: 1;
  align-items: end;
  justify-content: center;
  min-width: 0;
  height: 2.4rem;
  min-height: 0;
  padding: 0;
  background: none;
  font-size: 0.8rem;
  font-weight: 700;
  --slope: #4b4152;
}

.peak::before {
  content: "";
  position: absolute;
  inset: 0 1px;
  z-index: -1;
  background: linear-gradient(var(--summit, var(--slope)) 30%, var(--slope) 30%);
  clip-path: polygon(50% 0, 100% 85%, 100% 100%, 0 100%, 0 85%);
}

.peak:hover::before { filter: brightness(1.25) }
.finished { --slope: #3f7338; --summit: white }
.peak[aria-pressed=true] { --slope: var(--ember); color: var(--night) }

/* Forced colors take away the green slope and its snow, so a tick stands in for them. */
.tick { display: none }

@media (forced-colors: active) {
  .tick {
    position: absolute;
    inset: 0.15rem 0 auto;
    display: grid;
    place-content: center;
    width: min(1rem, 100%);
    height: 1rem;
    margin-inline: auto;
    border-radius: 50%;
    forced-color-adjust: none;
    background: CanvasText;
    color: Canvas;
  }

  .tick :global(svg) { width: 0.75rem; height: 0.75rem; stroke-width: 4 }
}
