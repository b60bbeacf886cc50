form { max-width: none }

.ticket { --gap: 0.75rem; border-top: 6px solid var(--kraft) }

.ticket button { width: 100%; min-height: 2.75rem }
.empty { gap: 1rem; padding-block: 1.25rem }
.level { font-size: 1.125rem }

.pull { padding-top: 1rem; border-top: 2px dashed var(--border) }
.pull strong { display: block; font-size: 2.25rem; letter-spacing: -0.02em; line-height: 1.2 }

.to-measure { overflow-wrap: anywhere }
.to-measure :is(p, ul, li) { margin: 0 }
