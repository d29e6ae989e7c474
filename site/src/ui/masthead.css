header {
  display: grid;
  grid-template-columns: minmax(0, 1fr) auto;
  align-items: start;
  gap: 0.4rem 1rem;
}

hgroup {
  display: flex;
  flex-wrap: wrap;
  align-items: baseline;
  gap: 0 1rem;
}

h1 { font-size: 1.75rem }

hgroup p {
  margin: 0;
  font: italic 1.1rem var(--font-heading);
}

nav {
  grid-column: 1 / -1;
  display: flex;
  align-items: center;
  gap: 0.15rem;
  overflow-x: auto;
}

nav > * { flex: none }
nav > .link { margin-left: auto }
nav > span { margin-right: 0.35rem }

.swatch {
  width: 0.8rem;
  height: 0.8rem;
  border-radius: 50% 0 50% 50%;
  rotate: -45deg;
}

@media (max-width: 30rem) {
  h1 { font-size: 1.3rem }
  hgroup p { font-size: 0.9rem }
}
