.caveat {
  display: flex;
  gap: 0.35rem;
  margin: 0;
  font-size: 0.85rem;
}

.caveat :global(svg) {
  flex: none;
  margin-top: 0.15rem;
}
