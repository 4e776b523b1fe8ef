@import "stet/look";

@palette { color: #5b4bc4; gray: warm; buttons: ink }

:root {
  --font-heading: "Iowan Old Style", "Palatino Linotype", Palatino, Georgia, serif;
  --radius: 10px;
  --paper: #fffdf8;
  --guide-ink: #5b4bc4;
  --left-as-drawn-ink: #7d7668;
  --accent-ink: light-dark(var(--guide-ink), #a79cf5);
  --lift: 0 1px 2px rgb(40 30 20 / 0.14);
  --desk: light-dark(#efeae1, #0d0b09);
}

body { background: var(--desk) }

.studio {
  display: grid;
  grid-template:
    "top top top" auto
    "tools easel guesses" minmax(0, 1fr)
    "tools slider guesses" auto / auto minmax(0, 1fr) 19rem;
  gap: 0.75rem 1rem;
  height: 100dvh;
  min-height: 32rem;
  padding: 0.75rem 1.25rem 1rem;
}

/* The pick bar takes its room from the panel, so that the sheet doesn't move. */
.studio:has(.pick-bar) {
  grid-template:
    "top top top" auto
    "tools easel pick" auto
    "tools easel guesses" minmax(0, 1fr)
    "tools slider guesses" auto / auto minmax(0, 1fr) 19rem;
}

@media (max-width: 860px) {
  .studio {
    grid-template: "top" "tools" "easel" "slider" "guesses" / minmax(0, 1fr);
    align-content: start;
    gap: 0.6rem;
    height: auto;
    padding: 0.6rem 0.75rem 1.5rem;
  }

  .studio:has(.pick-bar) {
    grid-template: "top" "tools" "easel" "pick" "slider" "guesses" / minmax(0, 1fr);
  }
}
