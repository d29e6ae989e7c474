.palette {
  display: flex;
  flex-wrap: wrap;
  gap: 0.35rem 0.6rem;
}

.group {
  display: flex;
  flex-wrap: wrap;
  border-radius: var(--radius);
  background: var(--paper);
  box-shadow: 0 0 0 1px var(--border);
}

button { color: var(--ink) }

button[aria-pressed="true"] {
  background: var(--primary);
  color: var(--primary-foreground);
}

button :global(svg) {
  width: 1.15rem;
  height: 1.15rem;
  fill: none;
  stroke: currentColor;
  stroke-width: 1.9;
  stroke-linejoin: round;
}
