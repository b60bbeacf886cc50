.readings { display: grid; gap: 0.35rem }

.reading {
  display: grid;
  grid-template-columns: minmax(0, 1fr) 3.75rem 7rem;
  align-items: center;
  gap: 0.25rem 0.5rem;
  padding-inline-start: 0.6rem;
  border-inline-start: 4px solid var(--grade, var(--border));
  overflow-wrap: anywhere;
}

label { gap: 0; line-height: 1.25 }
input { font-family: var(--font-stencil); text-align: end; scroll-margin-block: 5rem }

.mark { border-radius: var(--radius); background: var(--grade); color: var(--on-grade); font-size: 0.75rem; font-weight: 700; line-height: 1.5rem; text-align: center }
[data-grade] input { border-color: var(--grade); box-shadow: inset 0 0 0 1px var(--grade); font-weight: 700 }

.refusal { grid-column: 1 / -1; margin: 0 }
