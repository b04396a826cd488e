@import "stet/look";

@palette { color: #f58a2e; gray: warm }

:root {
  --font-heading: "Iowan Old Style", "Palatino Linotype", Palatino, Georgia, serif;
  --radius: 10px;
  --night: #1c171f;
  --slab: #2b242f;
  --cream: #fbeed7;
  --ember: #ffa94d;
  --grass: #9bd77a;
}

body { background: var(--night); color: var(--cream) }

h1 { font-size: 1.7rem; color: var(--cream); white-space: nowrap }

.stage { position: relative; max-width: 960px }

canvas { display: block; width: 100%; height: auto; aspect-ratio: 960 / 690; border-radius: 14px }
