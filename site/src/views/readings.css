.readings { display: grid; gap: 0.35rem }

.reading {
  display: grid;
  grid-template-columns: minmax(0, 1fr) 3.75rem 8.25rem;
  align-items: center;
  gap: 0.25rem 0.5rem;
  padding-inline-start: 0.6rem;
  border-inline-start: 4px solid var(--grade, var(--border));
  overflow-wrap: anywhere;
}

label { gap: 0; line-height: 1.25 }
input { padding-inline: 0.4rem; font-family: var(--font-stencil); text-align: end; scroll-margin-block: 5rem }

.mark { border-radius: var(--radius); background: var(--grade); color: var(--on-grade); font-size: 0.75rem; font-weight: 700; line-height: 1.5rem; text-align: center }
[data-grade] input { border-color: var(--grade); box-shadow: inset 0 0 0 1px var(--grade); font-weight: 700 }

.refusal { grid-column: 1 / -1; margin: 0 }

/* On a phone the mark sits on the field's top edge, which leaves the name more room. */
@media (width < 40rem) {
  .readings { gap: 0.6rem }
  .reading { grid-template-columns: minmax(0, 1fr) 8.25rem }
  .mark, input { grid-area: 1 / 2 }
  .mark { z-index: 1; justify-self: start; padding-inline: 0.35rem; line-height: 1rem; translate: -0.25rem -1.05rem; pointer-events: none }
}
