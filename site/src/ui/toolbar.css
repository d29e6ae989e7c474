.toolbar {
  display: grid;
  grid-template-columns: auto minmax(0, 1fr) auto;
  align-items: center;
  gap: 0.5rem 1.25rem;
}

.undo {
  display: flex;
  justify-content: end;
}

@media (max-width: 62rem) {
  .toolbar { grid-template-columns: auto 1fr }

  .controls {
    grid-row: 2;
    grid-column: 1 / -1;
  }
}
