/* The card takes the caption's place, and is no taller than that unless it has to wrap. */
.result {
  display: flex;
  flex-wrap: wrap;
  align-items: center;
  justify-content: space-between;
  gap: 0.3rem 1.5rem;
  width: fit-content;
  min-height: 3.4rem;
  margin: 0.4rem auto 0;
  padding: 0.25rem min(1rem, 3vw);
  border: 2px solid #ff9d8f;
  border-radius: 14px;
}

.won { border-color: var(--grass) }
.beyond { display: flex; flex-wrap: wrap; align-items: center; gap: 0.3rem 0.8rem }
h2 { margin: 0; font-size: 1.2rem; line-height: 1.2 }
p { margin: 0; font-size: 0.9rem; line-height: 1.3; opacity: 0.8 }

@media (max-width: 820px), (max-width: 34em) {
  .result { width: auto; column-gap: 0.5rem }
  h2 { font-size: 1.1rem }
}
