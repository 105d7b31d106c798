.timeline {
  container-type: inline-size;
  background: var(--card);
  border: 1px solid var(--border);
  border-radius: 0.75rem;
}

ul { margin: 0; padding: 0; list-style: none }
small { display: block; color: var(--muted-foreground); font-size: 0.75rem }

.line {
  display: grid;
  grid-template: "horse track used action" / 7.5rem minmax(0, 1fr) 5.5rem 5.8rem;
  align-items: center;
  gap: 0.3rem 0.7rem;
  margin: 0;
  padding: 0.35rem 0.9rem;
  border-bottom: 1px solid var(--border);
}

.axis { align-items: end; padding-top: 0.6rem }
h2 { margin: 0; font-size: 1.2rem }
.hours { grid-area: track; display: flex; color: var(--muted-foreground); font-size: 0.75rem }
.hours span { flex: 1; min-width: 0 }

.horse { display: flex; align-items: center; gap: 0.55rem; line-height: 1.3; overflow-wrap: anywhere }
.used { grid-area: used }
.danger { color: var(--destructive); font-weight: 600 }

.track {
  grid-area: track;
  position: relative;
  height: 2.1rem;
  overflow: clip;
  background-image: linear-gradient(to right, var(--border) 1px, transparent 1px);
}

.track > * { position: absolute; inset-block: 0.2rem }

.ride {
  overflow: hidden;
  border-radius: 0.3rem;
  background: var(--effort);
  color: var(--effort-ink);
  font-size: 0.7rem;
  font-weight: 600;
  line-height: 1.7rem;
  text-align: center;
  text-overflow: ellipsis;
  white-space: nowrap;
}

.track .rest { inset-block: 0.7rem }
.rest, .legend .rest {
  background: repeating-linear-gradient(135deg, var(--input) 0 1px, transparent 1px 4px);
}

.out {
  inset-inline: 0;
  display: grid;
  place-items: center;
  border-radius: 0.3rem;
  background: var(--secondary);
  color: var(--muted-foreground);
  font-size: 0.8rem;
}

.out.lame { background: var(--destructive-soft); color: var(--destructive); font-weight: 600 }

.gauge {
  display: flex;
  height: 0.55rem;
  margin-bottom: 0.15rem;
  overflow: hidden;
  border-radius: 1rem;
  background: var(--accent);
}

.gauge span { background: color-mix(in oklch, var(--effort) 72%, var(--effort-ink)) }

.legend {
  display: flex;
  flex-wrap: wrap;
  gap: 0.2rem 0.9rem;
  margin: 0;
  padding: 0.6rem 0.9rem;
  color: var(--muted-foreground);
  font-size: 0.75rem;
}

.legend span { display: flex; align-items: center; gap: 0.3rem }
.legend i { width: 0.8rem; height: 0.8rem; border-radius: 0.2rem; background: var(--effort) }

@container (max-width: 36rem) {
  .line { grid-template: "horse used action" "track track track" / minmax(0, 1fr) 5.5rem 5.8rem }
}
