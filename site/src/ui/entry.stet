// One side's card: its name and its formula, above whatever shows its drawing.
import ../bench { Side }
import ../chemistry/formula
import ./workbench

pub view EntryCard(side: Side, children: view()) {
  live entry = workbench.bench.entry(side)

  <section class="sheet" aria-label={side.title}>
    <header>
      <h2>{side.title}</h2>
      <input
        aria-label="Name in the {side.noun}"
        placeholder="Name or number"
        maxlength="80"
        value={@entry.name}
        on.input={workbench.write(:name(side), value)}
        on.change={workbench.finish_writing(:name(side))}
      />
      <span class="formula">{formula.of(@entry.drawing.molecule)}</span>
    </header>
    children()
  </section>
}
