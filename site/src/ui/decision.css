.decision {
  display: grid;
  gap: 0.5rem;
  padding-top: 0.75rem;
  border-top: 1px solid var(--border);
}

h3 {
  margin: 0;
  font-size: 0.9rem;
}

.choices {
  display: flex;
  flex-wrap: wrap;
  gap: 0.4rem;
}

button {
  flex: 1;
  border: 1px solid var(--primary-text);
  background: none;
  color: var(--primary-text);
}

button:hover { background: var(--shared) }

button[aria-pressed="true"] {
  background: var(--primary);
  color: var(--primary-foreground);
}
