main { max-width: 56rem; margin-inline: auto }

.record { --gap: 0.75rem; padding: clamp(1rem, 4vw, 2.5rem); overflow-wrap: anywhere }

.masthead {
  display: flex;
  flex-wrap: wrap;
  align-items: center;
  justify-content: space-between;
  gap: 1rem;
  padding-bottom: 1.25rem;
  border-bottom: 3px double var(--foreground);
}

h1 { margin: 0; font: 700 2.25rem var(--font-stencil) }
h2.eyebrow { margin-top: 1rem }
p { margin: 0 }
.record :global(.left-unfinished) { margin: 0 }
.record :global(.findings td:last-child) { white-space: pre-line }

.stamp {
  padding: 0.3rem 1rem;
  border: 6px double;
  border-radius: 8px;
  font: 700 clamp(1.25rem, 4vw, 2rem) var(--font-stencil);
  letter-spacing: 0.12em;
  text-transform: uppercase;
  rotate: -6deg;
}

dl { display: grid; grid-template-columns: repeat(3, minmax(0, 1fr)); gap: 0.75rem 1.5rem; margin: 0.5rem 0 }
dt { color: var(--muted-foreground); font-size: 0.75rem }
dd { margin: 0; font-weight: 600 }

.next-level { padding: 1rem; border: 1px solid var(--kraft-edge); border-radius: var(--radius); background: var(--kraft-soft) }
.next-level h2 { margin: 0 0 0.25rem; font-size: 1.25rem }
.next-level p + h2 { margin-top: 0.75rem }

@keyframes stamp-down {
  from { opacity: 0; scale: 1.8 }
}

@media screen and (prefers-reduced-motion: no-preference) {
  .stamp { animation: stamp-down 250ms ease-in }
}

@media screen and (width < 40rem) {
  dl { grid-template-columns: repeat(2, minmax(0, 1fr)) }
  .record :global(.findings td:last-child) { grid-column: 1 / -1; flex-basis: 100% }
}

@media print {
  .actions { display: none }
  .record { padding: 0.5rem; border: 0; box-shadow: none }
  .record :global(.findings tr > :not(:last-child)) { white-space: nowrap }
  .record :global(.measured :is(th, td)) { padding-inline: 0.25rem; font-size: min(0.8125rem, 2.2vw) }
  .record :global(.measured tr > :nth-child(-n + 2)) { min-width: 7.25em }
  .record :global(.measured tr > :nth-child(n + 3)) { white-space: nowrap }
}
