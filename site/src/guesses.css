aside {
  grid-area: guesses;
  display: flex;
  flex-direction: column;
  gap: 0.7rem;
  padding: 2px;
  overflow-y: auto;
}

h2, h3, p { margin: 0 }
h2 { font-size: 1.15rem; font-style: italic; font-weight: 500 }
h3 { display: flex; align-items: center; gap: 0.45rem; font-size: 1.05rem; font-weight: 600 }

.guess {
  display: grid;
  gap: 0.65rem;
  padding: 0.75rem;
  border-radius: 14px;
  background: var(--card);
  box-shadow: var(--lift);
}

.guess:hover { box-shadow: 0 0 0 1.5px var(--accent-ink) }

.about { display: flex; align-items: center; gap: 0.7rem }
.about p { margin-top: 0.2rem }

.preview { flex: none; width: 4.2rem; height: 4.2rem; border-radius: 10px; background: var(--paper) }
.preview :global(path) { stroke-width: 1.3px; vector-effect: non-scaling-stroke }

.tag {
  flex: none;
  width: 1.35rem;
  border-radius: 50%;
  background: var(--guide-ink);
  color: white;
  font: 600 0.78rem / 1.35rem var(--font-sans);
  text-align: center;
}

.left-as-drawn .tag { background: var(--left-as-drawn-ink) }

.choices { display: flex; flex-wrap: wrap; gap: 0.3rem }
.choices > button { padding-block: 0; border-radius: 1rem; font-weight: 400 }
.choices > [aria-pressed="true"] { background: var(--guide-ink); color: white }

.complete { border: 1.5px dashed var(--accent-ink); background: none; color: var(--accent-ink) }
.complete:hover { background: color-mix(in srgb, var(--accent-ink) 12%, transparent) }
