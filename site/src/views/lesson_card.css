.lesson {
  background: var(--card);
  border: 1px solid var(--border);
  border-radius: 0.75rem;
  overflow: hidden;
}

header {
  display: flex;
  align-items: center;
  gap: 0.4rem;
  min-height: 2.5rem;
  padding: 0.2rem 0.5rem 0.2rem 0.9rem;
  background: var(--effort);
  color: var(--effort-ink);
}

h3 { flex: 1; margin: 0; overflow-wrap: anywhere }
time { margin-inline-end: 0.25rem; font: 600 0.8rem var(--font-sans) }
.effort { font-size: 0.75rem; white-space: nowrap }

header button { color: inherit }
p { margin: 0.6rem 0.9rem }
ul { margin: 0; padding: 0; list-style: none }
li { margin: 0 }
li + li { border-top: 1px solid var(--border) }

.seat {
  display: grid;
  grid-template-columns: minmax(0, 2fr) auto minmax(0, 3fr) auto;
  align-items: center;
  gap: 0.6rem;
  width: 100%;
  padding: 0.4rem 0.9rem;
  line-height: 1.3;
  overflow-wrap: anywhere;
}

.seat:hover { background: var(--muted) }
.seat:focus-visible { outline-offset: -2px }
small { display: block; color: var(--muted-foreground) }

.vacancy {
  display: grid;
  place-items: center;
  width: 2.1rem;
  height: 2.1rem;
  border: 2px dashed var(--warning-mark);
  border-radius: 50%;
  color: var(--warning);
  font-weight: 700;
}

.vacancy.closed { border-color: var(--border) }

.phase {
  margin: 0;
  padding: 0.15rem 0.9rem;
  background: var(--secondary);
  color: var(--muted-foreground);
  font-size: 0.75rem;
  font-weight: 600;
}

.phase.under-way { background: var(--primary); color: var(--primary-foreground) }

.left { display: flex; align-items: center; gap: 0.6rem; padding: 0.4rem 0.9rem; line-height: 1.3 }
.left span { flex: 1; overflow-wrap: anywhere }
