.verdict { --gap: 0.75rem; border-inline-start: 6px solid var(--primary); transition: border-color 200ms }
.verdict { scroll-margin-top: 4.5rem }
[data-tone="success"] { border-color: var(--success-mark) }
[data-tone="warning"] { border-color: var(--warning-mark) }
[data-tone="danger"] { border-color: var(--destructive) }

[role="status"] { display: flex; flex: 1 1 18rem; flex-wrap: wrap; align-items: baseline; gap: 0 1rem }

h2 { margin: 0; font-size: 1.5rem; line-height: 2.25rem }
p { margin: 0 }
