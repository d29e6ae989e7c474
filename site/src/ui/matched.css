.wash line {
  stroke: var(--dye);
  stroke-width: 17;
  stroke-linecap: round;
}

.wash circle {
  r: 8.5px;
  fill: var(--dye);
}

.shared { --dye: var(--shared) }

.mark { transition: opacity 0.2s }
.mark.faded { opacity: 0.12 }
.mark .wash { opacity: 0.3 }
.mark .wash circle { r: 14px }

/* The darker yellow that suits a letter would look muddy as a wash. */
.mark:is(.kind-alternated, .kind-charge_redrawn, .kind-bonds_redrawn) .wash {
  --dye: light-dark(#ffd21f, #a88400);
  opacity: 0.45;
}

.mark.kind-alternated .wash circle { r: 8.5px }

.socket {
  fill: none;
  stroke: var(--dye);
  stroke-width: 1.6;
  stroke-dasharray: 3 2.5;
}

text {
  font-family: var(--font-sans);
  text-anchor: middle;
  dominant-baseline: central;
}

.letter circle { fill: var(--dye) }

.letter text {
  fill: var(--paper);
  font-size: 10px;
  font-weight: 700;
}

.number {
  fill: var(--muted-foreground);
  font-size: 8.5px;
}

footer {
  display: flex;
  flex-wrap: wrap;
  align-items: center;
  gap: 0 0.6rem;
  min-height: 2.5rem;
  margin-top: auto;
  padding: 0.25rem 0.85rem;
}

.key {
  width: 1.6rem;
  height: 0.8rem;
  border-radius: 0.4rem;
  background: var(--shared);
}

.turn { margin-left: auto }

/* A button that can't be used would only cover atoms. */
.close-up :global(button:is(:disabled, [aria-disabled="true"])) { display: none }
