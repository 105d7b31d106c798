section { display: grid; gap: 0.4rem }
h3, p { margin: 0 }
small { display: block; color: var(--muted-foreground) }

.option {
  display: grid;
  grid-template-columns: auto repeat(3, minmax(0, 1fr));
  align-items: center;
  gap: 0.6rem;
  padding: 0.5rem 0.75rem;
  border: 1px solid var(--border);
  border-radius: 0.6rem;
  line-height: 1.3;
  overflow-wrap: anywhere;
}

button.option:hover { border-color: var(--input); background: var(--muted) }
.current .option { border-color: var(--ring); background: var(--selected) }

ul { display: grid; gap: 0.3rem; margin: 0; padding: 0; --portrait-size: 1.4rem }
li { display: flex; gap: 0.5rem; margin: 0; color: var(--muted-foreground) }
li b { color: var(--foreground) }

@media (max-width: 32rem) {
  .option { grid-template-columns: auto minmax(0, 1fr); row-gap: 0.1rem }
  .option > :global(svg) { grid-row: span 3 }
  .option > span { display: flex; flex-wrap: wrap; align-items: baseline; column-gap: 0.3rem }
}
