.slider {
  grid-area: slider;
  justify-self: center;
  display: flex;
  align-items: center;
  gap: 0.6rem;
  width: min(100%, 44rem);
  padding: 0.55rem;
  border-radius: 16px;
  background: var(--card);
  box-shadow: var(--lift);
}

button { flex: none }
output { width: 2.6rem; flex: none; color: var(--muted-foreground); text-align: end }

input {
  flex: 1;
  min-width: 0;
  height: 2.2rem;
  appearance: none;
  background: linear-gradient(to right, var(--accent-ink) var(--filled), var(--border) var(--filled))
    center / 100% 6px no-repeat;
  cursor: ew-resize;
}

input::-webkit-slider-thumb {
  appearance: none;
  width: 1.6rem;
  height: 1.6rem;
  border: 4px solid var(--accent-ink);
  border-radius: 50%;
  background: white;
}

input::-moz-range-thumb {
  width: 1.1rem;
  height: 1.1rem;
  border: 4px solid var(--accent-ink);
  border-radius: 50%;
  background: white;
}

@media (max-width: 480px) {
  .slider { gap: 0.4rem }
  button { padding-inline: 0.55rem }
  output { display: none }
}
