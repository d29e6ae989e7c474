.report {
  display: grid;
  grid-template-columns: minmax(0, 1fr);
  gap: 0.6rem;
  padding: 1rem;
}

.verdict {
  display: grid;
  gap: 0.2rem;
  padding-left: 0.85rem;
  border-left: 0.3rem solid var(--tone, var(--border));
}

.verdict > * { margin: 0 }

h2 {
  color: var(--tone, inherit);
  font-size: 1.5rem;
}

.is-same { --tone: var(--green) }
.is-tautomers { --tone: var(--blue) }
.is-isomers, .is-related { --tone: var(--violet) }
.is-distant { --tone: var(--ink) }
.is-faulty { --tone: var(--red) }

.caveat {
  display: flex;
  gap: 0.35rem;
  font-size: 0.85rem;
}

.caveat :global(svg) {
  flex: none;
  margin-top: 0.15rem;
}

.verdict .alert { margin-top: 0.4rem }
