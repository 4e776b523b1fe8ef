.easel {
  grid-area: easel;
  display: grid;
  place-items: center;
  container-type: size;
}

/* Only the width is set, so that the drawing fills the element and the pointer's place is exact. */
.sheet {
  width: min(100cqw, 100cqh * var(--shape));
  border-radius: 6px;
  background: var(--paper);
  box-shadow: 0 1px 2px rgb(40 30 20 / 0.14), 0 10px 30px -10px rgb(40 30 20 / 0.3);
  cursor: crosshair;
  touch-action: none;
  user-select: none;
}

path { stroke-linecap: round; stroke-linejoin: round }

.halo { fill: none; stroke-width: 20; stroke-opacity: 0.55; animation: appear 0.2s }
.family-0 { stroke: #ffd84d }
.family-1 { stroke: #7fe0d0 }
.family-2 { stroke: #ffa8c5 }
.family-3 { stroke: #a9c4ff }
.family-4 { stroke: #c4e87a }

.picked { fill: none; stroke: #4cc3ff; stroke-width: 18; stroke-opacity: 0.55 }

.loop {
  fill: rgb(76 195 255 / 0.12);
  stroke: #1782b8;
  stroke-dasharray: 5 5;
  stroke-width: 1.5px;
  vector-effect: non-scaling-stroke;
}

.guide { color: var(--guide-ink); fill: currentColor; animation: appear 0.4s }
.guide.left-as-drawn { color: var(--left-as-drawn-ink) }

.guide :is(line, .orbit) {
  fill: none;
  stroke: currentColor;
  stroke-dasharray: 9 7;
  stroke-opacity: 0.55;
  stroke-width: 1.6;
}

/* A kaleidoscope has many lines, so each is fainter. */
.guide:has(.orbit) :is(line, .orbit) { stroke-opacity: 0.3 }

.guide text {
  fill: white;
  font: 600 16px var(--font-sans);
  text-anchor: middle;
  dominant-baseline: central;
}

.arm { stroke: var(--guide-ink); stroke-opacity: 0.5; stroke-width: 1.5px; vector-effect: non-scaling-stroke }
.handle { cursor: grab; fill: none; stroke: white; stroke-width: 1.5 }
.handle circle { fill: var(--guide-ink); fill-opacity: 0.9 }

.erasing { cursor: cell }
.over-ghost { cursor: pointer }

.ghostly { animation: appear 0.4s }
.ghostly .outline { opacity: 0.5; stroke-dasharray: 1 10; transition: opacity 0.15s }
.ghostly.hovered .outline { opacity: 0.85; stroke-dasharray: none }
.plus { fill: var(--paper); stroke: currentColor; stroke-width: 2 }
.hovered .plus circle { fill: currentColor }
.hovered .plus path { stroke: var(--paper) }

@keyframes appear { from { opacity: 0 } }

.invitation {
  fill: #7d7668;
  font: italic 30px var(--font-heading);
  text-anchor: middle;
}

@media (max-width: 860px) {
  .easel { container-type: inline-size }
  .sheet { width: min(100cqw, max(100svh - 14rem, 18rem) * var(--shape)) }
}
