header { display: flex; flex-wrap: wrap; align-items: center; gap: 0.5rem 0.75rem }
h1 { margin: 0; font-size: clamp(1.35rem, 5vw, 1.9rem) }
nav { display: flex; flex: 0 1 26rem; flex-wrap: nowrap; align-items: center; gap: 0.15rem; margin-inline-start: auto }

.day {
  display: grid;
  flex: 1;
  justify-items: center;
  gap: 0.1rem;
  padding: 0.3rem 0;
  border-radius: 0.5rem;
  line-height: 1.1;
}

.day:hover { background: var(--accent) }
.day[aria-current] { background: var(--card); box-shadow: inset 0 0 0 2px var(--ring) }
small { color: var(--muted-foreground); font-size: 0.7rem }

/* The dot is hollow while riders are waiting, so that it doesn't depend on color alone. */
i { width: 0.5rem; height: 0.5rem; border-radius: 50% }
[data-progress="waiting"] { border: 2px solid var(--warning-mark) }
[data-progress="ready"] { background: var(--success-mark) }
