.only-groups {
  display: flex;
  flex-wrap: wrap;
  align-items: center;
  gap: 0 1rem;
  margin-bottom: 0.25rem;
}

.ledger :global(td) { font-variant-numeric: tabular-nums }
.total { font-weight: 600 }

.difference {
  display: flex;
  align-items: baseline;
  gap: 0.6rem;
  padding-block: 0.4rem;
}

.letter {
  flex: none;
  min-width: 1.4rem;
  border-radius: 0.7rem;
  background: var(--dye);
  color: var(--paper);
  font-size: 0.8rem;
  font-weight: 700;
  line-height: 1.4rem;
  text-align: center;
}

.ledger :global(:is(th, td):last-child) { padding-inline-end: 0.75rem }

/* On a phone, each line's words get the whole width, and its counts go below them. Every line has
   the same columns. If they don't fit, the counts scroll sideways and the words stay in view. */
@media (max-width: 44rem) {
  .ledger { container-type: inline-size }
  .ledger :global(:is(table, thead, tbody)) { display: block }

  .ledger :global(table) {
    min-width: calc(var(--elements) * 2rem) !important;
    width: 100% !important;
  }

  .ledger :global(tr) {
    display: grid;
    grid-template-columns: repeat(var(--elements), minmax(2rem, 1fr));
    border-bottom: 1px solid var(--border);
  }

  .ledger :global(tr > :is(th, td):nth-child(n)) {
    width: auto;
    max-width: 100cqw;
    height: auto;
    overflow: visible;
    padding: 0.25rem 0;
    border: 0;
    box-shadow: none;
  }

  .ledger :global(tr > .numeric) { text-align: center }

  .ledger :global(tr > :is(th, td):first-child) {
    grid-column: 1 / -1;
    position: sticky;
    left: 0;
  }
}
