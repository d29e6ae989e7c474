.pad {
  background: radial-gradient(var(--border) 1px, transparent 1.3px) center / 20px 20px;
  cursor: crosshair;
  touch-action: none;
}

.invitation {
  fill: var(--muted-foreground);
  stroke: var(--paper);
  stroke-width: 8;
  paint-order: stroke;
  font: italic 19px var(--font-heading);
  text-anchor: middle;
}

.aim { fill: var(--shared) }

line.aim {
  stroke: var(--shared);
  stroke-width: 14;
  stroke-linecap: round;
}

.foreseen {
  stroke: var(--primary-text);
  stroke-width: 1.5;
  stroke-dasharray: 3 4;
  opacity: 0.6;
}

footer {
  display: flex;
  flex-wrap: wrap;
  align-items: center;
  min-height: 2.5rem;
  margin-top: auto;
  padding: 0.25rem 0.4rem;
}

fieldset {
  display: flex;
  gap: 0;
  margin: 0 0 0 auto;
  padding: 0;
  border: 0;
}
