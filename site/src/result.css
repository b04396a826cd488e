/* The card takes the caption's place, and is no taller than that unless it has to wrap. */
.result {
  --space-above: 0.4rem;
  display: flex;
  flex-wrap: wrap;
  align-items: center;
  justify-content: space-between;
  gap: 0.3rem 1.5rem;
  width: fit-content;
  min-height: calc(var(--caption-height) - var(--space-above));
  margin: var(--space-above) auto 0;
  padding: 0.25rem min(1rem, 3vw);
  border: 2px solid var(--alarm);
  border-radius: 14px;
}

.won { border-color: var(--grass) }
.beyond { display: flex; flex-wrap: wrap; align-items: center; gap: 0.3rem 0.8rem }
h2 { margin: 0; font-size: 1.2rem; line-height: 1.2 }
p { margin: 0; font-size: 0.9rem; line-height: 1.3; opacity: 0.8 }
