// What can be said of a molecule by itself, and is enough to tell its tautomers, its salts and its
// isomers. It takes no search for a match, so a long list can be checked against it.
import ../chemistry/element { Element }
import ../chemistry/molecule { Molecule }
import ./likeness
import ./standard { Form }

// One of a drawing's largest pieces. Gaining or losing a proton leaves it as it is.
pub data Core { hydrogens_less_charge: Int, form: Form }

// `pieces` has the form of each connected piece, in sorted order.
pub data Outline { counts: List<Int>, charge: Int, pieces: List<Form>, cores: List<Core> }

// What rests on this takes the standard form on trust.
pub spec fn outline_of(molecule: Molecule) -> Outline? {
  opaque
  Outline.of(molecule)
}

// A drawing that has too many bonds has no outline.
pub fn Outline.of(molecule: Molecule) -> Outline? {
  claim (result is none) == molecule.has_fault()
  claim if result is some(it) {
    it.charge == molecule.charge()
      and it.counts.size == Element.all.size
      and every element: Element { it.counts[Int(element)] == molecule.count(element) }
      and every core in it.cores { has_core(molecule, core.hydrogens_less_charge) }
  }

  if molecule.has_fault() { return none }
  nodes = likeness.of_elements(molecule)
  pieces = molecule.pieces_among(molecule.indexes())
  forms = pieces.map(piece => standard.form_of_piece(nodes, piece))
  cores = largest_of(pieces).map(piece => Core {
    hydrogens_less_charge: hydrogens_less_charge(molecule, piece),
    form: forms[pieces.find(piece) else panic("it's one of the pieces")],
  })

  Outline {
    counts: Element.all.map(element => molecule.count(element)),
    charge: molecule.charge(),
    pieces: forms.sorted(),
    cores,
  }
}

// Whether one of a molecule's largest pieces has this many hydrogens minus charge.
pub spec fn has_core(molecule: Molecule, balance: Int) -> Bool {
  opaque
  any piece in largest_of(molecule.pieces_among(molecule.indexes())) {
    hydrogens_less_charge(molecule, piece) == balance
  }
}

pub fn Outline.has_formula_of(self, other: Outline) -> Bool {
  @charge == other.charge and @counts == other.counts
}

pub fn largest_of(pieces: [List<Size>]) -> List<List<Size>> {
  pieces.filter(piece => pieces.all(other => other.size <= piece.size))
}

pub fn hydrogens_less_charge(molecule: Molecule, atoms: [Size]) -> Int {
  atoms.sum(atom => Int(molecule.hydrogens(atom)) - molecule.ionic_charge(atom))
}
