// Spells out which compound a drawing is, so that drawings can be filed and found again without
// comparing them two by two. Notes are saved under these texts, so their spelling has to stay.
import ../chemistry/molecule { Molecule }
import ./likeness
import ./skeleton { Node }
import ./standard

// Two drawings have one identity just when they're the same compound. A drawing with too many bonds
// is no compound, and shares its identity only with the same atoms, bonds and charges, reordered.
pub fn of(molecule: Molecule) -> Text {
  if molecule.has_fault() { return "faulty {spelled_out(likeness.as_drawn(molecule))}" }
  "{molecule.charge()} {spelled_out(likeness.of_compound(molecule))}"
}

fn spelled_out(nodes: [Node]) -> Text {
  standard.pieces_of(nodes)
    .map(piece => standard.text_of(standard.form_of_piece(nodes, piece)))
    .sorted()
    .join(".")
}

// The identities that have been worked out so far. A thousand records' would take too long to work
// out again after every change.
pub type Identities { known: Map<Molecule, Text> = Map() }

pub fn Identities.new(molecules: [Molecule] = []) -> Identities {
  Identities { known: Map.of(molecules, molecule => (copy molecule, of(molecule))) }
}

pub fn Identities.knows(self, molecule: Molecule) -> Bool { @known.has(molecule) }

pub fn Identities.absorb(edit self, other: Identities) {
  for molecule, identity in other.known { @known[molecule] = identity }
}

pub fn Identities.of(self, molecule: Molecule) -> Text { @known.get(molecule) else of(molecule) }
