.name { display: flex; align-items: center; gap: 0.6rem; font-weight: 600; --portrait-size: 1.8rem }
.name:hover { color: var(--primary-text) }
.pencil { width: 0.8rem; color: var(--muted-foreground) }
