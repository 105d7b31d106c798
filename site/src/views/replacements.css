.replacement { display: grid; gap: 0.4rem; outline: none }
h3, p { margin: 0 }
h3 small { margin-inline-start: 0.3rem; color: var(--muted-foreground); font: 0.8rem var(--font-sans) }
