aside { --gap: 0.75rem; scroll-margin-block: 4.5rem }

h2 { margin: 0; font-size: 1.25rem }
p { margin: 0 }
.lacks { overflow-wrap: anywhere }

.faults { display: flex; flex-wrap: wrap; gap: 4px; padding-inline-start: 0.6rem; border-inline-start: 4px solid var(--grade) }
.faults h3 { flex-basis: 100%; margin: 0 }
.faults button { max-width: 100%; padding-inline: 0.5rem; white-space: normal }
.faults [aria-pressed="true"] { background: var(--grade); box-shadow: inset 0 0 0 1px; color: var(--on-grade) }

.next { flex: 1; min-height: 2.75rem; background: var(--success); color: var(--card) }

/* Ten readings make the panel taller than the window, and its end has to stay within reach. */
@media screen and (width >= 56rem) {
  aside:has(:global(.readings)) { max-height: calc(100dvh - 5.5rem); overflow-y: auto }
}

/* In a single column, the piece goes above the cartons. */
@media (width < 56rem) {
  aside { order: -1 }
  .faults button { min-height: 2.25rem }
}
