.carton {
  display: grid;
  grid-template-columns: minmax(6.25rem, auto) minmax(0, 1fr) auto;
  align-items: center;
  gap: 0.5rem 0.75rem;
  padding: 0.5rem 0.75rem;
  border-inline-start: 6px solid var(--kraft-edge);
  border-radius: var(--radius);
  background: var(--kraft-soft);
}

h3 { margin: 0 }
.carton h3 { font: 700 0.9375rem var(--font-stencil); text-transform: uppercase }

ol { display: flex; flex-wrap: wrap; gap: 4px; margin: 0; padding: 0; list-style: none }
li { margin: 0 }

.tile {
  display: grid;
  place-content: center;
  width: 2.25rem;
  height: 2.25rem;
  padding: 0;
  border: 1px solid color-mix(in srgb, currentColor 25%, transparent);
  border-radius: var(--radius);
  background: var(--grade, var(--card));
  color: var(--on-grade, var(--muted-foreground));
  font: 0.8125rem var(--font-stencil);
}

.tile :global(svg) { width: 1.125rem; height: 1.125rem }
.tile[data-grade="unexamined"] { border: 1px dashed var(--kraft-edge) }
.tile.begun { position: relative; border: 1px dashed currentColor }
.tile.begun::after { content: ""; position: absolute; inset: auto 0 0 auto; border: 0.35rem solid; border-top-color: transparent; border-left-color: transparent }
.tile[aria-current] { box-shadow: 0 0 0 3px var(--primary-text) }

.lacking { overflow-wrap: anywhere }
.lacking p { margin: 0.25rem 0 0 }

.pallet ol { display: grid; grid-template-columns: repeat(20, minmax(0, 1fr)) }

/* The gradient is a strip of packing tape. */
.pallet li {
  display: grid;
  place-items: end center;
  aspect-ratio: 1;
  border-radius: 2px;
  background: linear-gradient(var(--kraft-edge) 0 0) top / 22% 30% no-repeat var(--kraft);
  font: 0.75rem/1.6 var(--font-stencil);
}

.pallet .drawn { box-shadow: inset 0 0 0 2px var(--primary) }
.pallet .opened { place-items: center; background: var(--primary); color: var(--primary-foreground); font-weight: 700 }

@media (width < 40rem) {
  .carton { grid-template-columns: 1fr auto }
  .carton ol { grid-area: 2 / 1 / auto / -1 }
  .tile { width: 2.75rem; height: 2.75rem }
  .pallet ol { grid-template-columns: repeat(10, minmax(0, 1fr)) }
}
