.ledger :global(td) { font-variant-numeric: tabular-nums }
.total { font-weight: 600 }

.difference {
  display: flex;
  align-items: baseline;
  gap: 0.6rem;
  padding-block: 0.4rem;
}

.letter {
  flex: none;
  min-width: 1.4rem;
  border-radius: 0.7rem;
  background: var(--dye);
  color: var(--paper);
  font-size: 0.8rem;
  font-weight: 700;
  line-height: 1.4rem;
  text-align: center;
}

.ledger :global(:is(th, td):last-child) { padding-inline-end: 0.75rem }

/* On a phone, each line's words get the whole width, and its counts go below them. */
@media (max-width: 44rem) {
  .ledger :global(:is(table, thead, tbody)) {
    display: block;
    min-width: 0 !important;
    width: 100% !important;
  }

  .ledger :global(tr) {
    display: flex;
    flex-wrap: wrap;
    justify-content: end;
    border-bottom: 1px solid var(--border);
  }

  .ledger :global(tr > :is(th, td):nth-child(n)) {
    flex: 0 0 2.3rem;
    height: auto;
    padding: 0.25rem 0;
    border: 0;
    box-shadow: none;
  }

  .ledger :global(tr > :is(th, td):first-child) { flex: 1 1 0 }
  .ledger :global(tr:not(.total) > td:first-child) { flex-basis: 100% }
}
