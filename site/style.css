@import "stet/look";

@palette { color: #f58a2e; gray: warm }

:root {
  --font-heading: "Iowan Old Style", "Palatino Linotype", Palatino, Georgia, serif;
  --radius: 10px;
  --night: #1c171f;
  --slab: #2b242f;
  --cream: #fbeed7;
  --ember: #ffa94d;
  --grass: #9bd77a;
}

html, body, main { background: var(--night); color: var(--cream) }
#no-wasm { max-width: 34rem; margin: 20vh auto 0; padding: 1rem; font-size: 1.2rem; text-align: center }

/* The mountain is as wide as it can be while the whole page still fits the window's height. */
main {
  display: grid;
  grid-template: "header header" auto "stage story" auto "stage panel" 1fr
    / minmax(0, max(30rem, (100dvh - 9rem) * 960 / 690)) 19rem;
  gap: 0.9rem 1.5rem;
  justify-content: center;
  padding: 1rem 1.25rem 0;
}

main > header { grid-area: header; display: flex; flex-wrap: wrap; align-items: center; gap: 0.5rem 1rem; margin: 0 }

h2 { font-family: var(--font-heading) }
h1 { margin: 0 auto 0 0; font-size: 1.8rem; color: var(--cream); white-space: nowrap }

/* With very large text, a wider window needs one column too, or the card has no room by the panel. */
@media (max-width: 820px), (max-width: 34em) {
  main { grid-template: "header" "story" "stage" "panel" / minmax(0, 1fr); gap: 0.6rem; padding: 0.75rem }
  h1 { font-size: 1.4rem }

  /* At the foot of the screen, a toast would cover Inject or Hint. */
  .toasts { --toasts-inset: 0.5rem 0.75rem auto auto }
}
