.grades { display: grid; grid-template-columns: repeat(3, minmax(0, 1fr)); gap: 0.4rem; flex: 0 0 15rem }

.grade {
  display: flex;
  flex-direction: column;
  align-items: center;
  justify-content: center;
  gap: 0;
  min-height: 2.4rem;
  padding: 0;
  border-radius: var(--radius);
  background: var(--slab);
  font-size: 0.9rem;
  line-height: 1.15;
}

.grade small { font-size: 0.7rem; color: inherit; white-space: nowrap }
.grade:hover { filter: brightness(1.25) }
.grade[aria-pressed=true] { background: var(--ember); color: var(--night) }

form { display: flex; align-items: stretch; gap: 0.5rem; margin: 0.6rem 0 0 }
form button { flex: none; background: var(--slab) }

/* A phone zooms in on a field whose text is any smaller. */
input { flex: 1; width: 0; min-width: 0; font-size: 1rem }
