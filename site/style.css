@import "stet/look";

/* Indigo on unbleached paper. */
@palette { color: #34418f; gray: warm }

:root {
  --font-heading: "Iowan Old Style", "Palatino Linotype", Palatino, Georgia, serif;
  --desk: light-dark(#f5f1e8, #171615);
  --paper: light-dark(#fffefb, #22211f);
  --ink: light-dark(#24222b, #ece8df);
  --red: light-dark(#b92d28, #ff8f86);
  --orange: light-dark(#b9560a, #f9a55c);
  --yellow: light-dark(#8d7000, #e6c84e);
  --green: light-dark(#1b7a48, #6fd39a);
  --blue: light-dark(#0f6fae, #6fc0f5);
  --violet: light-dark(#8234a8, #d39df2);
  --shared: light-dark(#dfe5f7, #323a5c);
}

/* Each kind of difference has one color, on the drawings and in the list. */
.kind-moved, .kind-reattached { --dye: var(--violet) }
.kind-replaced, .kind-other { --dye: var(--orange) }
.kind-added { --dye: var(--green) }
.kind-removed { --dye: var(--red) }
.kind-hydrogens, .kind-charge, .kind-bonds { --dye: var(--blue) }
.kind-alternated, .kind-charge_redrawn, .kind-bonds_redrawn { --dye: var(--yellow) }

html, body { background: var(--desk) }

main {
  display: grid;
  grid-template-columns: minmax(0, 1fr);
  gap: 0.85rem;
  max-width: 80rem;
  margin: 0 auto;
  padding: 1rem clamp(0.75rem, 2.5vw, 2rem) 3rem;
}

.sheets {
  display: grid;
  grid-template-columns: repeat(2, minmax(0, 1fr));
  gap: 0.85rem;
}

.sheet {
  background: var(--paper);
  border: 1px solid var(--border);
  border-radius: 0.6rem;
  box-shadow: 0 1px 3px rgb(60 45 10 / 0.07);
}

.sheet tr { --row-background: var(--paper) }
.sheet th { background: var(--paper) }

.instructions {
  margin: 0.5rem 0 0;
  text-align: center;
}

@media (max-width: 44rem) {
  .sheets { grid-template-columns: minmax(0, 1fr) }
}
