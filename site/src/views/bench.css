main { --gap: 1rem; gap: 1rem; padding-top: 1.25rem }

.samples { display: grid; grid-template-columns: minmax(0, 1fr); gap: 0.75rem; padding-top: 0.5rem }
.tray { display: grid; gap: 0.4rem; margin: 0; padding: 0 }
