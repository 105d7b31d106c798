@media screen {
  .print-bar, .yard-sheet { max-width: 56rem; margin-inline: auto }

  .yard-sheet {
    margin-top: 1rem;
    padding: clamp(1rem, 4vw, 2.5rem);
    border: 1px solid var(--border);
    background: var(--card);
    box-shadow: 0 0.3rem 1.2rem #0001;
  }
}

.yard-sheet { --background: var(--card) }

header {
  display: flex;
  flex-wrap: wrap;
  align-items: baseline;
  justify-content: space-between;
  padding-bottom: 0.5rem;
  border-bottom: 3px double var(--foreground);
}

h1, h2 { margin: 0 }
h2 { display: flex; flex-wrap: wrap; align-items: baseline; gap: 0.1rem 0.7rem }
h2 small { font: 0.9rem var(--font-sans); letter-spacing: normal }
.yard-sheet p { margin: 0.5rem 0 0 }
mark { font-weight: 600 }

.round { margin-top: 1.5rem; break-inside: avoid }
.round :global(table) { table-layout: fixed }

@media print {
  .round { margin-top: 1rem }
  .round :global(td), .round :global(th) { height: auto; padding-block: 0.25rem }
}

/* A box for the groom to tick. */
.to-tick::before {
  content: "";
  display: inline-block;
  width: 0.8rem;
  height: 0.8rem;
  margin-inline-end: 0.5rem;
  border: 1.5px solid;
  border-radius: 2px;
  vertical-align: -0.1rem;
}
