nav { display: flex; flex: 100 1 20rem; min-width: 0; max-width: 33rem }

.peak {
  position: relative;
  isolation: isolate;
  display: flex;
  flex: 1;
  align-items: end;
  justify-content: center;
  min-width: 0;
  height: 2.4rem;
  min-height: 0;
  padding: 0;
  background: none;
  font-size: 0.8rem;
  font-weight: 700;
  --slope: #4b4152;
}

.peak::before {
  content: "";
  position: absolute;
  inset: 0 1px;
  z-index: -1;
  background: linear-gradient(var(--summit, var(--slope)) 30%, var(--slope) 30%);
  clip-path: polygon(50% 0, 100% 85%, 100% 100%, 0 100%, 0 85%);
}

.peak:hover::before { filter: brightness(1.25) }
.finished { --slope: #3f7338; --summit: white }
.peak[aria-pressed=true] { --slope: var(--ember); color: var(--night) }
