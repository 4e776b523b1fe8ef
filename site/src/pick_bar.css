.pick-bar {
  grid-area: pick;
  display: flex;
  flex-wrap: wrap;
  align-items: center;
  gap: 0.4rem;
  min-height: 3.4rem;
  padding: 0.55rem 0.55rem 0.55rem 0.85rem;
  border-radius: 14px;
  background: var(--card);
  box-shadow: var(--lift);
}

p { flex: 1; margin: 0 }
.buttons { display: flex; gap: 0.2rem; margin-inline-start: auto }
.buttons button { padding-inline: 0.55rem }

@media (min-width: 861px) {
  .pick-bar { min-height: 5.2rem; margin-inline: 2px }
  p { flex-basis: 100% }
}
