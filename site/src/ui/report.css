.report {
  display: grid;
  grid-template-columns: minmax(0, 1fr);
  align-items: start;
  gap: 0.75rem 2rem;
  padding: 1rem;
}

.account > button { margin-top: 0.75rem }

@media (min-width: 56rem) {
  .report:has(.account) {
    grid-template-columns: 24rem minmax(0, 1fr);
    grid-template-rows: auto 1fr;
  }

  .account { grid-area: 1 / 2 / 3 }
}

.verdict {
  display: grid;
  gap: 0.2rem;
  padding-left: 0.85rem;
  border-left: 0.3rem solid var(--tone, var(--border));
}

.verdict > * { margin: 0 }

h2 {
  color: var(--tone, inherit);
  font: 700 1.55rem/1.2 var(--font-heading);
}

.is-same { --tone: var(--green) }
.is-tautomers, .is-salts { --tone: var(--blue) }
.is-isomers, .is-related { --tone: var(--violet) }
.is-distant { --tone: var(--ink) }
.is-faulty { --tone: var(--red) }

.verdict .alert { margin-top: 0.4rem }
