aside, .alert { margin: 0 0 1rem }

aside {
  padding: 0.5rem 0.9rem;
  border: 1px dashed #c9a24b;
  border-radius: 0.6rem;
}

/* Work that isn't being saved looks just like work that is, so this can't scroll away. */
.alert { position: sticky; top: 0.5rem; z-index: 5; background: light-dark(#fbd9d3, #57221b) }
