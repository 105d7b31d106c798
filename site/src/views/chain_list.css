.chain {
  --portrait-size: 1.7rem;
  display: flex;
  flex-wrap: wrap;
  align-items: center;
  justify-content: end;
  gap: 0.5rem;
  padding: 0.5rem 0.75rem;
  border: 1px solid var(--border);
  border-radius: 0.6rem;
}

ol { display: grid; flex: 1 1 16rem; gap: 0.5rem; margin: 0; padding: 0 }
li { position: relative; display: flex; align-items: center; gap: 0.6rem; margin: 0; line-height: 1.3 }

/* A link joins each move to the one that made it necessary. */
li + li::before {
  content: "";
  position: absolute;
  top: -0.5rem;
  inset-inline-start: 0.75rem;
  width: 0.2rem;
  height: 0.5rem;
  background: var(--ring);
}
