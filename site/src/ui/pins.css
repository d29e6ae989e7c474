.target {
  fill: transparent;
  outline: none;
  cursor: pointer;
}

.ring {
  fill: none;
  stroke-width: 1.8;
  pointer-events: none;
}

.likely + .ring { stroke-dasharray: 3.5 2.5 }
:is(.likely, .lit, :focus-visible, [aria-pressed="true"]) + .ring { stroke: var(--primary-text) }
[aria-pressed="true"] + .ring { fill: color-mix(in srgb, var(--primary-text) 22%, transparent) }

.pin {
  fill: var(--primary-text);
  stroke: var(--primary-text);
  stroke-width: 1.8;
  pointer-events: none;
}

.bar {
  display: flex;
  flex-wrap: wrap;
  align-items: center;
  gap: 0.4rem 0.5rem;
}

.hint {
  flex: 1 1 16rem;
  margin: 0;
}

.hint:not(.warning) { color: var(--muted-foreground) }
.chip { border-radius: 1rem }
