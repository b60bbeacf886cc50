.lots {
  display: flex;
  flex-wrap: wrap;
  align-items: center;
  gap: 0.4rem;
  min-height: 3.25rem;
  margin: 0;
  padding: 0.6rem 0.75rem;
  border: 1px dashed var(--input);
  border-radius: var(--radius);
  list-style: none;
}

.lots li { margin: 0 }
.badge { min-height: 1.75rem }
.badge button { display: grid; place-items: center; width: 1.5rem; height: 1.5rem; margin-inline-end: -0.35rem }

.start { display: flex; flex-wrap: wrap; align-items: center; gap: 0.75rem }
.start select { width: auto }
