.ledger :global(td) { font-variant-numeric: tabular-nums }
.total { font-weight: 600 }

.difference {
  display: flex;
  align-items: baseline;
  gap: 0.6rem;
}

.letter {
  flex: none;
  min-width: 1.4rem;
  border-radius: 0.7rem;
  background: var(--dye);
  color: var(--paper);
  font-size: 0.8rem;
  font-weight: 700;
  line-height: 1.4rem;
  text-align: center;
}
