.logbook {
  display: grid;
  grid-template-columns: minmax(0, 1fr);
  gap: 0.5rem;
  padding: 1rem;
}

h2, p { margin: 0 }
h2 { font: 600 1.15rem var(--font-heading) }

.link {
  white-space: normal;
  text-align: start;
}
