header {
  grid-area: top;
  display: flex;
  flex-wrap: wrap;
  align-items: center;
  gap: 0.4rem;
}

hgroup { flex: 1; display: flex; flex-wrap: wrap; align-items: baseline; gap: 0 1rem }
hgroup p { margin: 0 }
h1 { margin: 0; font-size: 1.55rem; font-weight: 500 }
h1 em { color: var(--primary-text) }

.save { background: var(--card); box-shadow: var(--lift) }

.tools {
  grid-area: tools;
  align-self: start;
  display: flex;
  flex-direction: column;
  gap: 0.9rem;
  padding: 0.4rem 0.4rem 0.7rem;
  border-radius: 14px;
  background: var(--card);
  box-shadow: var(--lift);
}

.tools > div { display: flex; flex-direction: inherit; align-items: center; gap: 0.3rem }
.tools .icon[aria-pressed="true"] { background: var(--foreground); color: var(--background) }

.swatch {
  width: 1.9rem;
  height: 1.9rem;
  min-height: 0;
  padding: 3px;
  border: 2px solid transparent;
  border-radius: 50%;
  background: radial-gradient(closest-side, currentColor 88%, var(--paper) 94%) content-box;
}

.swatch[aria-pressed="true"] { border-color: var(--foreground) }

@media (max-width: 860px) {
  header { justify-content: space-between; gap: 0.2rem 0 }
  header > :global(button:not(.icon)) { padding-inline: 0.55rem }
  hgroup { flex-basis: 100% }
  hgroup p { display: none }
  h1 { font-size: 1.25rem }
  .tools { flex-flow: row wrap; justify-content: space-between; gap: 0.2rem; padding: 0.25rem 0.4rem }
  .tools > div { flex-direction: row; gap: 0.1rem }

  /* The tools narrow a little before they'd push the inks onto a second row. */
  .tools > div:first-child { flex: 1 }
  .tools .icon { flex: 1; width: 1.8rem; min-width: 1.8rem; max-width: 2.75rem; padding-inline: 0 }
}
