// Names the groups of atoms that differ, as a chemist would jot them down: NO₂, N(CH₃)₂ or C₆H₅.
import ../chemistry/formula
import ../chemistry/molecule { Molecule }

// A larger group is easier to read as a plain formula.
const max_spelled_out = 5

// Names each connected group among some atoms, as in "2 × CH₃ and Cl".
pub fn of(molecule: Molecule, atoms: [Size], charge_of: fn(Size) -> Int) -> Text {
  var counts = Map<Text, Int>()
  for group in molecule.pieces_among(atoms) {
    counts.get_or_insert(name(molecule, group) + formula.charge_mark(group.sum(charge_of)), 0) += 1
  }

  listed(counts.map((text, count) => if count == 1 { text } else { "{count} × {text}" }))
}

// Joins words as in "a, b and c".
pub fn listed(words: [Text]) -> Text {
  if words.size <= 1 { return words.join("") }
  "{words[..words.size - 1].join(", ")} and {words[words.size - 1]}"
}

fn name(molecule: Molecule, group: [Size]) -> Text {
  if group is [atom] and molecule.is_water(atom) { return "H₂O" }
  roots = group.flat_map(atom => {
    molecule.links(atom).filter(other => not group.has(other)).map(_ => atom)
  })

  inner_bonds = molecule.bonds.count(bond => group.has(bond.from) and group.has(bond.to))
  if roots is [root] and inner_bonds < group.size and group.size <= max_spelled_out {
    return spelled_out(molecule, group, root).replace("SO₂OH", "SO₃H")
  }

  formula.of_part(
    molecule,
    group,
    if group is [only] { molecule.atoms[only].element } else { :carbon },
  )
}

// An atom, its hydrogens, and then its branches from the smallest to the largest.
fn spelled_out(molecule: Molecule, tree: [Size], root: Size) -> Text {
  rest = tree.filter(atom => atom != root)
  branches = molecule.links(root)
    .filter(other => rest.has(other))
    .map(other => spelled_out(molecule, rest, other))
    .sorted_by(text => (text.size, text[..]))
  var text: Text = molecule.atoms[root].element.symbol
  text += formula.term(:hydrogen, molecule.hydrogens(root))
  runs = branches.chunks_by(branch => branch)
  for at, run in runs {
    is_one_atom = run[0].bytes.count(byte => byte is 'A'..='Z') == 1
    is_plain = is_one_atom or (run.size == 1 and at == runs.size - 1)
    text += if is_plain { run[0] } else { "({run[0]})" }
    text += formula.subscript(run.size)
  }

  text
}
