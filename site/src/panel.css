.story { grid-area: story }
.story hgroup { display: flex; flex-flow: row wrap; align-items: center; gap: 0 0.7rem; margin: 0 }
.story h2 { font-size: 1.6rem; color: var(--ember) }
.story .badge { margin: 0 }
.story .advice { width: 100%; margin-top: 0.4rem; font-size: 1rem; line-height: 1.45; color: var(--cream) }
.story .missing { margin: 0.4rem 0 0; font-size: 1rem; color: var(--alarm) }

/* A press on any button can bring this message, so it takes the advice's place and moves nothing. */
.mistyped { position: relative }
.mistyped .advice { visibility: hidden }
.mistyped .missing { position: absolute; bottom: 0; margin: 0 }

aside { grid-area: panel; display: flex; flex-direction: column; gap: 1.5rem; padding-top: 0.6rem }

h3 {
  margin: 0 0 0.6rem;
  font: 600 0.75rem var(--font-sans);
  letter-spacing: 0.09em;
  text-transform: uppercase;
  opacity: 0.7;
}

.lenses, .tools { display: grid; grid-template-columns: repeat(3, minmax(0, 1fr)); gap: 0.5rem }
.tools button { padding-inline: 0.4rem; background: var(--slab) }

.lens {
  display: flex;
  flex-direction: column;
  align-items: center;
  justify-content: center;
  gap: 0;
  min-height: 6.4rem;
  border: 2px solid transparent;
  border-radius: var(--radius);
  background: var(--slab);
}

.lens svg { width: 3.6rem; height: auto; margin-bottom: 0.4rem; fill: #b3603a }
.lens[aria-pressed=true] { border-color: var(--ember); background: #41291f }
.lens[aria-pressed=true] svg { fill: var(--ember); filter: drop-shadow(0 0 6px #f60) }
.lens.spent { border: 2px dashed #453b4a; background: none; color: #a79dab; font-size: 0.8rem }

.goals { display: grid; gap: 0.4rem; margin: 0; padding: 0; list-style: none }
.goals li { display: flex; align-items: center; gap: 0.6rem; margin: 0; padding: 0.6rem 0.8rem; border-radius: var(--radius); background: var(--slab) }
.goals b { margin-left: auto }
.goals .harmed { color: var(--alarm) }
.goals .met { color: var(--grass) }

/* The button sinks to the foot of the picture, and leaves the caption's room below it. */
.how-to-play { display: flex; margin: auto 0 var(--caption-height) }
