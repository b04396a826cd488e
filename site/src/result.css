.result {
  position: absolute;
  inset: 1rem 0 auto;
  width: fit-content;
  margin-inline: auto;
  display: flex;
  align-items: center;
  justify-content: space-between;
  gap: 1.5rem;
  padding: 0.8rem 1.2rem;
  border: 2px solid #ff9d8f;
  border-radius: 14px;
  background: var(--night);
  box-shadow: 0 8px 30px rgb(0 0 0 / 0.35);
}

.won { border-color: var(--grass) }
.beyond { display: grid; justify-items: end; gap: 0.3rem; text-align: end }
h2 { margin: 0; font-size: 1.4rem }
p { margin: 0; opacity: 0.8 }

/* A phone has too little sky for the card, so it takes the caption's place. */
@media (max-width: 820px) {
  .result { position: relative; inset: auto; width: auto; margin: 0.6rem 0 -3.4rem; gap: 0.5rem; padding: 0.6rem 0.8rem }
  h2 { font-size: 1.1rem }
}
