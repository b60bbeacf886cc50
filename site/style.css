@import "stet/look";

@palette { color: #1f4e79; gray: warm }

:root {
  --radius: 6px;
  --font-stencil: ui-monospace, "SF Mono", "Liberation Mono", monospace;
  --desk: light-dark(#f4f0e8, #171512);
  --kraft: light-dark(#e3c596, #6b5130);
  --kraft-soft: light-dark(#f1e2c8, #33291c);
  --kraft-edge: light-dark(#b08a4f, #96754a);
}

@media screen {
  body, .shell { background: var(--desk) }
}

/* A screen's work is on the left, and a narrower panel stays in view beside it. */
.workbench {
  display: grid;
  grid-template-columns: minmax(0, 1fr);
  gap: 1.25rem;
  align-items: start;
}

@media (width >= 56rem) {
  .workbench { grid-template-columns: minmax(0, 1fr) 26.5rem }
  .workbench > aside { position: sticky; top: 4.5rem }
}

dialog:has(.pair) { width: min(36rem, 100vw - 2rem); max-width: none }
dialog:has(.part) { width: min(50rem, 100vw - 2rem); max-width: none }

hgroup, .unfinished { overflow-wrap: anywhere }

.eyebrow {
  color: var(--muted-foreground);
  font: 600 0.75rem var(--font-stencil);
  letter-spacing: 0.08em;
  text-transform: uppercase;
}

.pair { display: grid; grid-template-columns: repeat(2, minmax(0, 1fr)); gap: 1rem; align-items: start }

/* Each grade has one color, wherever it's shown. */
[data-grade="sound"] { --grade: light-dark(#cfe8d2, #23472e); --on-grade: light-dark(#17552a, #b5e6c0) }
[data-grade="minor"] { --grade: #f5cb45; --on-grade: #3d2e00 }
[data-grade="major"] { --grade: #f08536; --on-grade: #361600 }
[data-grade="critical"] { --grade: #c4232d; --on-grade: white }

.swatch::before {
  content: "";
  display: inline-block;
  width: 0.7em;
  height: 0.7em;
  margin-inline-end: 0.45em;
  border-radius: 2px;
  background: var(--grade);
  print-color-adjust: exact;
}
