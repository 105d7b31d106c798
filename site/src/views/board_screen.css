.board {
  display: grid;
  grid-template-columns: minmax(0, 1fr);
  gap: 1.5rem;
  align-items: start;
}

@media (min-width: 62rem) {
  .board { grid-template-columns: 27rem minmax(0, 1fr) }
}
