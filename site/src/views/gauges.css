.gauges { display: grid; grid-template-columns: repeat(auto-fit, minmax(15rem, 1fr)); gap: 0.6rem 1.25rem }

p { display: flex; justify-content: space-between; margin: 0 0 0.25rem; font-weight: 600 }

ol { display: flex; gap: 2px; margin: 0; padding: 0; list-style: none }

li {
  flex: auto;
  margin: 0;
  padding: 0.35rem;
  border-radius: 3px;
  font-size: 0.75rem;
  line-height: 1.25;
  text-align: center;
  white-space: nowrap;
}

b { font: 700 0.875rem var(--font-stencil) }

.reached { box-shadow: inset 0 0 0 2px }
.passes { background: var(--success-soft); color: var(--success) }
.doubtful { background: var(--warning-soft); color: var(--warning) }
.rejects { background: var(--destructive-soft); color: var(--destructive) }
