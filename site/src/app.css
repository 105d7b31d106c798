.app { --margin: max(clamp(0.75rem, 2vw, 1.5rem), (100vw - 92rem) / 2) }

.top-bar {
  display: flex;
  flex-wrap: wrap;
  align-items: center;
  gap: 0 2rem;
  padding-inline: var(--margin);
  background: #1f3d2e;
  color: #f7f3ea;
  border-bottom: 3px solid #c9a24b;
}

.name {
  display: flex;
  align-items: center;
  gap: 0.6rem;
  padding-block: 0.6rem;
  font: 700 1.35rem var(--font-heading);
}

.tools { display: flex; gap: 0.15rem; margin-inline-start: auto }
.tools :global(button) { color: inherit }

@media screen {
  main { padding: 1.25rem var(--margin) 4rem }
}

.screens { border: 0; box-shadow: none }
.screens :global([role="tab"]) { color: #c9d6cb }
.screens :global([aria-selected="true"]) { color: #fff }

@media (max-width: 48rem) {
  .screens { order: 1; width: 100%; gap: 0; justify-content: space-between }
  .screens :global([role="tab"]) { margin-inline: 0; padding-inline: 0.2rem }
}
