nav { display: flex; gap: 0.15rem }
.week :global(table) { table-layout: fixed; width: 100% }
.week :global(td) { height: 1px; padding-block: 0.25rem }
.week :global(th:first-child) { width: 18% }
.week :global(:is(th.day, td:has(.work))) { padding-inline: 0.15rem }
.week :global(:is(th, td):nth-last-child(-n + 2)) { text-align: end }

.day button { width: 100%; padding-block: 0.4rem; border-radius: 0.4rem; color: var(--primary-text); text-align: center }
.day button:hover, .work:hover { background: var(--accent) }
.day [aria-current] { box-shadow: inset 0 0 0 2px var(--ring) }

.horse { display: flex; align-items: center; gap: 0.6rem; white-space: normal; overflow-wrap: anywhere; --portrait-size: 1.8rem }
.limit, small { color: var(--muted-foreground) }
.danger { color: var(--destructive); font-weight: 600 }
.off { font-weight: 600 }
.narrow { display: none }

.work {
  display: flex;
  flex-direction: column;
  align-items: center;
  justify-content: center;
  width: 100%;
  height: 100%;
  padding-block: 0.2rem;
  border: 1px solid transparent;
  border-radius: 0.4rem;
  line-height: 1.2;
  text-align: center;
  white-space: normal;
}

.work small { font-size: 0.72rem }
.work .muted { font-weight: 400 }
.done { background: var(--success-soft) }
.planned { border: 1px dashed var(--muted-foreground) }

/* A horse's name and totals take one line, and its seven days the next. */
@media (max-width: 48rem) {
  .week { padding: 0.25rem }
  .week :global(:is(table, thead, tbody)) { display: block }
  .week :global(tr) { display: grid; grid-template-columns: repeat(7, minmax(0, 1fr)); border-bottom: 1px solid var(--border) }
  .week :global(th:not(.day)) { display: none }
  .week :global(td) { height: auto; padding-inline: 0.25rem; border: 0 }
  .week :global(:is(th.day, td:has(.work))) { padding-inline: 1px; border: 0 }
  .week :global(td:not(:has(.work))) { grid-row: 1; grid-column: span 2; align-self: center; font-size: 0.85rem }
  .week :global(tbody td:first-child:not(:has(.work))) { grid-column: span 3; font-size: inherit }
  .day button { padding-inline: 0; font-size: 0.75rem; white-space: normal }
  .work { justify-content: start }
  .work small { font-size: 0.66rem }
  .narrow { display: inline }
}
