section {
  display: flex;
  flex-direction: column;
  overflow: hidden;
}

header {
  display: flex;
  align-items: center;
  gap: 0.4rem;
  padding: 0.35rem 0.85rem;
  border-bottom: 1px solid var(--border);
}

h2 {
  flex: none;
  margin: 0;
  color: var(--muted-foreground);
  font: 600 0.7rem var(--font-sans);
  letter-spacing: 0.07em;
  text-transform: uppercase;
}

input {
  flex: 1;
  min-width: 0;
  background: none;
  box-shadow: none;
  font: 600 1.15rem var(--font-heading);
}

input:not(:hover, :focus) { border-color: transparent }
input::placeholder { font-weight: 400 }
.formula { font-size: 1.05rem }

@media (max-width: 30rem) {
  header {
    flex-wrap: wrap;
    row-gap: 0;
  }

  h2 {
    flex-basis: 100%;
    margin-top: 0.25rem;
  }

  input { margin-left: -0.6rem }
}
