.board {
  display: grid;
  grid-template-columns: minmax(0, 1fr);
  gap: 1.5rem;
  align-items: start;
}

@media (min-width: 62rem) {
  .board { grid-template-columns: 26rem minmax(0, 1fr) }
  .beside { position: sticky; top: 1rem; max-height: calc(100dvh - 2rem); overflow-y: auto }
}
