.lists {
  display: grid;
  grid-template-columns: minmax(0, 1fr);
  gap: 0.85rem;
  padding: 1rem;
}

header {
  display: flex;
  flex-wrap: wrap;
  align-items: start;
  justify-content: space-between;
  gap: 0.4rem 1rem;
}

.lists > header :is(h2, p), h3, .size { margin: 0 }
.lists > header h2 { font: 600 1.15rem var(--font-heading) }

.lists :global(.list-card) {
  display: flex;
  flex-wrap: wrap;
  align-items: center;
  align-content: start;
  gap: 0.5rem 0.75rem;
  padding: 0.6rem 0.85rem;
  border: 1px dashed var(--border);
  border-radius: 0.6rem;
}

h3 {
  color: var(--muted-foreground);
  font: 600 0.7rem var(--font-sans);
  letter-spacing: 0.07em;
  text-transform: uppercase;
}

.size { flex: 1 }

.buttons {
  display: flex;
  flex-wrap: wrap;
  gap: 0.4rem;
}

.buttons + .alert {
  flex-basis: 100%;
  margin: 0;
}

textarea {
  height: 12rem;
  field-sizing: fixed;
  font: 0.85rem var(--font-mono, monospace);
}
