header {
  grid-area: top;
  display: flex;
  flex-wrap: wrap;
  align-items: center;
  gap: 0.4rem;
}

h1 { margin: 0 auto 0 0; font-size: 1.55rem; font-weight: 500 }
h1 em { color: var(--primary-text) }

.save { background: var(--card); box-shadow: var(--lift) }

.tools {
  grid-area: tools;
  align-self: start;
  display: flex;
  flex-direction: column;
  gap: 0.9rem;
  padding: 0.4rem 0.4rem 0.7rem;
  border-radius: 14px;
  background: var(--card);
  box-shadow: var(--lift);
}

.tools > div { display: flex; flex-direction: inherit; align-items: center; gap: 0.3rem }
.tools .icon[aria-pressed="true"] { background: var(--foreground); color: var(--background) }

.swatch {
  width: 1.9rem;
  height: 1.9rem;
  min-height: 0;
  padding: 3px;
  border: 2px solid transparent;
  border-radius: 50%;
  background: radial-gradient(closest-side, currentColor 88%, var(--paper) 94%) content-box;
}

.swatch[aria-pressed="true"] { border-color: var(--foreground) }

@media (max-width: 860px) {
  h1 { flex-basis: 100%; font-size: 1.25rem }
  .tools { flex-flow: row wrap; justify-content: space-between; gap: 0.2rem; padding: 0.25rem 0.4rem }
  .tools > div { flex-direction: row; gap: 0.1rem }
}
