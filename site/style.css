@import "stet/look";

@palette { color: #f58a2e; gray: warm }

:root {
  --font-heading: "Iowan Old Style", "Palatino Linotype", Palatino, Georgia, serif;
  --radius: 10px;
  --night: #1c171f;
  --slab: #2b242f;
  --cream: #fbeed7;
  --ember: #ffa94d;
  --grass: #9bd77a;
  --alarm: #ff9d8f;

  /* The width and height in picture/layout.stet. */
  --picture-ratio: 960 / 690;

  /* The room that's kept under the picture, for the line or the card. */
  --caption-height: 3.8rem;
}

html, body, main { background: var(--night); color: var(--cream) }
#no-wasm { max-width: 34rem; margin: 20vh auto 0; padding: 1rem; font-size: 1.2rem; text-align: center }

/* The mountain is as wide as it can be while the whole page still fits the window's height. */
main {
  display: grid;
  grid-template: "header header" auto "stage story" auto "stage panel" 1fr
    / minmax(0, max(30rem, (100dvh - 9rem) * var(--picture-ratio))) 19rem;
  gap: 0.9rem 1.5rem;
  justify-content: center;
  padding: 1rem 1.25rem 0;
}

main > header { grid-area: header; display: flex; flex-wrap: wrap; align-items: center; gap: 0.5rem 1rem; margin: 0 }

h2 { font-family: var(--font-heading) }
h1 { margin: 0 auto 0 0; font-size: 1.8rem; color: var(--cream); white-space: nowrap }

/* All that changes when the page has one column. With very large text, a wider window needs that
   too, or the card has no room by the panel. Sheets can't share a condition, so the views' rules
   are here as well. Those begin with `main`, to outrank the views' own sheets, which come later. */
@media (max-width: 820px), (max-width: 34em) {
  main {
    --page-margin: 0.75rem;
    grid-template: "header" "story" "stage" "panel" / minmax(0, 1fr);
    gap: 0.6rem;
    padding: var(--page-margin);
  }

  h1 { font-size: 1.4rem }

  /* At the foot of the screen, a toast would cover Inject or Hint. */
  .toasts { --toasts-inset: 0.5rem 0.75rem auto auto }

  /* wilds.css */
  main .grades { flex-grow: 1 }

  /* stage.css */
  main canvas { --bleed: var(--page-margin); border-radius: 0 }
  main .caption { justify-content: space-between }
  main .caption p { font-size: 0.9rem; line-height: 1.25 }

  /* result.css */
  main .result { width: auto; column-gap: 0.5rem }
  main .result h2 { font-size: 1.1rem }

  /* panel.css */
  main .story h2 { font-size: 1.2rem }
  main .story .advice { margin-top: 0.1rem; font-size: 0.9rem }
  main aside { gap: 0.9rem; padding: 0 }
  main .how-to-play { margin: 0 }
  main .lens { min-height: 5rem }
  main .lens svg { width: 2.4rem; margin-bottom: 0.2rem }
}
