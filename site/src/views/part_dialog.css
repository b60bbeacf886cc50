.part { max-width: none; overflow-wrap: anywhere }

.measurement { display: grid; grid-template-columns: 2fr repeat(4, minmax(0, 1fr)) auto; gap: 0.5rem; align-items: end }

@media (width < 44rem) {
  .measurement { grid-template-columns: repeat(2, minmax(0, 1fr)); padding-bottom: 1rem; border-bottom: 1px solid var(--border) }
  .measurement button { justify-self: end }
}
