aside {
  margin: 0 0 1rem;
  padding: 0.5rem 0.9rem;
  border: 1px dashed #c9a24b;
  border-radius: 0.6rem;
}
