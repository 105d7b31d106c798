/* Work that isn't being saved looks just like work that is, so this can't scroll away. */
.alert {
  position: sticky;
  top: 0.5rem;
  z-index: 5;
  margin: 0 0 1rem;
  background: light-dark(#fbd9d3, #57221b);
}
