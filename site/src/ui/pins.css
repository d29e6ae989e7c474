.atom > circle {
  fill: transparent;
  stroke-width: 2;
  outline: none;
  cursor: pointer;
}

.atom > .likely {
  stroke: var(--primary-text);
  stroke-dasharray: 4 3;
}

.atom > :is(.lit, :focus-visible) { stroke: var(--primary-text) }

.atom > [aria-pressed="true"] {
  fill: color-mix(in srgb, var(--primary-text) 18%, transparent);
  stroke: var(--primary-text);
}

.pin {
  fill: var(--primary-text);
  stroke: var(--primary-text);
  stroke-width: 1.8;
  pointer-events: none;
}

.bar {
  display: flex;
  flex-wrap: wrap;
  align-items: center;
  gap: 0.4rem 0.5rem;
}

.hint {
  flex: 1 1 16rem;
  margin: 0;
}

.hint:not(.warning) { color: var(--muted-foreground) }
.chip { border-radius: 1rem }
